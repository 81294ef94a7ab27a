// The card that introduces the viewer's favourite rider.
import icons { Icon }
import ./commentary { Profile }
import ./controls
import ./looking
import ./ride/hand
import ./show

pub view Card(profile: Profile) {
  resident = profile.resident

  <aside class="rider" aria-label="Your rider">
    <p class="hand">{resident.hand.title}</p>
    <h2>{resident.name}</h2>
    <p class="story">"{resident.story} {hand.habit(resident.hand)}"</p>
    <div class="pinned">
      <p class="doing">{profile.doing}</p>
      <div class="choices">
        <button
          class="primary small"
          disabled={not show.may_meddle}
          on.click={controls.ask(:cheer)}
        >
          "Cheer!"
        </button>
        <button class="small" aria-pressed={looking.is_riding} on.click={looking.toggle_ride()}>
          "Ride along"
        </button>
        <button
          class="small"
          aria-pressed={controls.shows_tracks}
          on.click={controls.toggle_tracks()}
        >
          "Their tracks"
        </button>
        <button class="small" on.click={controls.ask(:meet_another)}>"Someone else"</button>
      </div>
    </div>
    <button class="close icon small ghost" aria-label="Close" on.click={controls.choose(:cones)}>
      <Icon name={icons.x}/>
    </button>
  </aside>
}
