// An afternoon, and who has the cones: the viewer, or a diary that's being played back. Both go
// through the afternoon's own methods, so no diary can do what a viewer couldn't.
import ./diary { Deed, Diary, Entry }
import ./ride/afternoon { Afternoon }
import ./wishes { Wish }

// `script` has the entries that are still to be played, with the next one at its end. It's none
// once the viewer has the cones. A replay has a script, and so has any afternoon while it's being
// brought back.
pub type Day { seed: u32, pub readonly afternoon: Afternoon, script: List<Entry>? }

// Begins to play a diary back.
pub fn Day.new(diary: Diary) -> Day {
  claim result.afternoon.tracks.is_empty() and result.afternoon.favourite is none

  var day = Day {
    seed: diary.seed,
    afternoon: Afternoon(diary.seed),
    script: diary.entries.reversed(),
  }

  day.play_what_is_due()
  day
}

pub fn Day.is_scripted(self) -> Bool { @script is not none }

// What has really happened so far, which leaves out anything in a script that was refused.
pub fn Day.diary(self) -> Diary { Diary { seed: @seed, entries: @afternoon.entries } }

pub fn Day.take_over(edit self) {
  claim not @is_scripted() and identical(@afternoon, old @afternoon)

  @script = none
}

pub fn Day.tick(edit self) {
  // A replay's cheers never change whose card is up, or who's being followed.
  claim @afternoon.favourite == old @afternoon.favourite
  claim if not old @is_scripted() {
    @afternoon.cones == old @afternoon.cones and @afternoon.entries == old @afternoon.entries
  }

  @afternoon.tick()
  if @afternoon.is_served() { @take_over() }
  @play_what_is_due()
}

fn Day.play_what_is_due(edit self) {
  claim @afternoon.favourite == old @afternoon.favourite
  claim @afternoon.tracks == old @afternoon.tracks
  claim if old @script is none { identical(self, old self) }

  if edit @script is some(script) {
    while script.last() is some(next) and next.ticks <= @afternoon.ticks {
      perform(next.deed, edit @afternoon)
      _ = script.pop()
    }
  }
}

fn perform(deed: Deed, edit afternoon: Afternoon) {
  match deed {
    // Only a diary that was made by hand has a cone that's refused, and it goes on without that.
    :drop(spot) => afternoon.place_cone(spot) catch _ {}
    :lift(spot) => _ = afternoon.lift_cone(spot)
    :clear => afternoon.clear_cones()
    :cheer(rider) => afternoon.cheer(rider)
  }
}

pub fn Day.grant(edit self, wish: Wish, share: F32) {
  claim if old @is_scripted() {
    succeeds
      and identical(@afternoon.cones, old @afternoon.cones)
      and identical(@afternoon.riders, old @afternoon.riders)
      and @afternoon.entries == old @afternoon.entries
  }

  claim @script == old @script

  if @is_scripted() {
    @afternoon.favourite = wishes.favourite_after(wish, @afternoon, share)
  } else {
    wishes.grant(wish, edit @afternoon, share)
  }
}
