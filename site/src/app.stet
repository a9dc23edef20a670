// The page: it runs the world, draws it on each frame, and lays the controls over it.
import browser
import gpu
import graphics
import widgets/dialog
import widgets/toasts
import widgets/tooltips
import ./draw/scene { Scene }
import ./page/book { Book, BookButton }
import ./page/controls
import ./page/editor { HistoryButtons, ToolButtons }
import ./page/help { Help, HelpButton }
import ./page/keyboard { Shortcuts }
import ./page/labels { Labels, LinkLoads }
import ./page/letter_box { LetterBox }
import ./page/lid_card { LidCard }
import ./page/news { MonsoonButton }
import ./page/pace { PaceButtons }
import ./page/status { Status }
import ./page/trial_panel { TrialButton, TrialPanel }
import ./page/viewpoint
import ./report { Report }
import ./world { World }

// A hidden tab gets no frames, so a longer gap than this counts as this long.
const longest_frame_seconds = 0.1

// Whichever button or key leads to it, the user's map is only reset once they've confirmed that.
claim before editor.start_over() { dialog.confirm returned true }

var screen: HTMLCanvasElement? = none
var has_gpu: Bool? = none
var gpus_lost = 0
var report: Report? = none

// A browser may take its GPU away, as after a long sleep, and then have none for a while.
task find_gpu {
  loop {
    @has_gpu = await gpu.start()
    if @has_gpu == true {
      await gpu.lost()
      @has_gpu = none
      @gpus_lost += 1
    }

    await sleep(2s)
  }
}

task play {
  run while @screen is some(canvas)

  var world = World()
  loop {
    _ = await Window.next_frame()
    if @has_gpu == true { await play_until_gpu_is_lost(canvas, edit world) }
  }
}

fn play_until_gpu_is_lost(canvas: HTMLCanvasElement, edit world: World) {
  lost_before = @gpus_lost
  var scene = Scene(world), last_frame: F64? = none
  loop {
    now = await Window.next_frame()
    if @gpus_lost != lost_before { return }

    seconds = F32(min((now - (last_frame else now)) / 1000.0, longest_frame_seconds))
    last_frame = now
    graphics.resize_to_display(canvas)
    viewpoint.resize(canvas.client_width, canvas.client_height)
    advance(edit world, seconds)
    scene.draw(canvas, world, editor.letters, viewpoint.camera, controls.aim, seconds)
  }
}

fn advance(edit world: World, seconds: F32) {
  controls.pass_tap_to(edit world)
  followed_from = world.followed.at
  world.adopt(editor.plan, has_monsoon: news.has_monsoon)
  world.advance(seconds, pace: pace.factor)
  viewpoint.glide(followed_from, world.followed.at, seconds)

  latest = Report(world, letters: editor.letters)
  if @report is some(before) { news.announce(before, latest) }
  @report = latest
}

view Page() {
  <main class="dark" on.keydown={keyboard.press(event)}>
    <canvas
      role="application"
      tabindex="0"
      aria-label="A map of Mumbai, where lunch tins travel between kitchens and desks."
      class.aiming={controls.aim != :nothing}
      on.mount={@screen = element}
      on.pointerdown={controls.press(event)}
      on.pointermove={controls.move(event)}
      on.pointerup={controls.lift(event)}
      // A browser follows a touch with a click, which would land on the box that it has opened.
      on.touchend={if letter_box.is_open { event.prevent_default() }}
      on.pointercancel={controls.cancel(event)}
      on.pointerleave={controls.leave()}
      on.wheel.prevent={controls.turn_wheel(event)}
      on.keydown={keyboard.press_on_map(event)}
      on.blur={controls.lose_focus()}
    ></canvas>
    <div class="crosshair"></div>
    if @report is some(report) {
      if trial_panel.is_open and trial_panel.current is some(trial) {
        <LinkLoads loads={trial.loads} places={editor.plan.places} camera={viewpoint.camera}/>
      }
      <Labels places={editor.plan.places} labels={report.labels} camera={viewpoint.camera}/>
    }
    <div class="panels">
      if trial_panel.is_open { <TrialPanel/> }
      if @report is some(report) {
        <LidCard story={report.story} paint={report.followed_paint}/>
        <Status report={report}/>
      }
    </div>
    <div class="toolbar">
      <p class="hint keys">
        <span>"Aim with the arrows, and press Enter to click, or to pick up and put down."</span>
      </p>
      <p class="hint"><span>{editor.tool.hint}</span></p>
      <ToolButtons on.choose={controls.choose_tool(value)}/>
      <HistoryButtons/>
      <PaceButtons/>
      <div class="segmented extras"><TrialButton/><BookButton/><MonsoonButton/><HelpButton/></div>
    </div>
    <header class="panel title">
      <h1>"Lunch by Its Markings"</h1>
      <p>"100,000 tins cross Mumbai, and none has an address."</p>
    </header>
    <Book entries={@report?.entries else []}/>
    <LetterBox/>
    <Help><Shortcuts/></Help>
    <dialog.ConfirmDialog/>
    <toasts.ToastList/>
    <tooltips.Tooltips/>
    if @has_gpu == false {
      <p class="no-gpu" role="alert">"This page needs a browser that has WebGPU."</p>
    }
  </main>
}
