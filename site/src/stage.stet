// The canvas, and what lies over it.
import browser
import shading { Vec2, vec2 }
import extra/gestures
import extra/zoomable/buttons
import ./card { Card }
import ./controls
import ./looking
import ./notice
import ./presses
import ./screen
import ./show
import ./visit

fn tap(pixel: Vec2) {
  at = looking.lens.place_under(pixel)
  match controls.tool {
    :riders => controls.ask(:pick_rider(at))
    :cones if visit.is_replay =>
      notice.show_about_cones("This is a replay. Take over, and the cones are yours.")
    :cones => controls.ask(:toggle_cone(at))
  }
}

pub view Stage() {
  var pointers = gestures.Pointers.new()

  // Fingers never lift together, so a pinch lasts until the next press.
  var is_pinch = false

  live lacks_webgpu = screen.has_gpu == false
  live message = notice.message(show.news.favourite is not none, @lacks_webgpu)

  <section class="stage">
    <canvas
      role="img"
      aria-label="A retirement village from above, where scooters' tyre tracks are painting dinner on the car park."
      tabindex="0"
      on.mount={await show.play(element)}
      on.keydown={
        if event.key == "Enter" and not event.repeat { tap(looking.lens.window / 2) }
        looking.press_key(event)
      }
      on.pointerdown={
        if event.button == 0 and not presses.is_stray(event) { @pointers.press(event) }
        @is_pinch = @pointers.count() > 1
      }
      on.pointermove={
        motion = @pointers.move(event) else return
        if @is_pinch { looking.zoom(motion) } else { looking.steer(motion) }
      }
      on.pointerup={if @pointers.lift(event) { tap(vec2(F32(event.x), F32(event.y))) }}
      on.pointercancel={@pointers.cancel(event)}
      on.wheel.prevent={looking.zoom(gestures.wheel(event, always_zooms: true))}
    ></canvas>
    <div class="aim"></div>
    <ViewControls/>
    if show.brought_back is some(share) {
      <progress class="bringing-back" aria-label="Brought back so far" value={share}></progress>
    }
    if show.news.favourite is some(profile) { <Card profile={profile}/> }
    <p class="remark" class.notice={@message is not none} role="status">
      if @message is some(text) {
        {text}
      } else if @lacks_webgpu {
        "This page needs WebGPU."
      } else if show.brought_back is not none {
        "Bringing back your afternoon…"
      } else {
        {show.news.remark}
      }
    </p>
  </section>
}

view ViewControls() {
  <div class="view-controls">
    if show.news.is_served() {
      <label class="rewind">
        "Rewind"
        <input
          type="range"
          min="0"
          max="100"
          value={controls.percent_shown}
          on.input={controls.rewind_to(value)}
        />
      </label>
    }
    if looking.is_steered {
      <button on.click={looking.let_go()}>"Follow the action"</button>
    }
    <buttons.Buttons
      can_zoom_in={looking.can_zoom_in}
      can_zoom_out={true}
      on.zoom={looking.press_button(value)}
    />
  </div>
}
