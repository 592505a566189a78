// The keyboard's commands.
import vectors { vec2 }
import widgets/shortcuts { Command }
import ./chart/camera
import ./desk
import ./mission
import ./rules/craft { Craft }
import ./rules/sea { Point }
import ./rules/search_box { SearchBox }

pub type PageCommand = choose(Craft) | undo | redo | cancel_drag
pub type Nudge = shift(F64, F64) | grow(F64, F64) | turn(Int) | recall

pub const page_commands: List<Command<PageCommand>> = [
  Command { id: :choose(:helicopter), label: "Send or select the helicopter", keys: "1" },
  Command { id: :choose(:plane), label: "The plane", keys: "2" },
  Command { id: :choose(:cutter), label: "The cutter", keys: "3" },
  Command { id: :choose(:lifeboat), label: "The lifeboat", keys: "4" },
  Command { id: :undo, label: "Undo", keys: "mod+z" },
  Command { id: :redo, label: "Redo", keys: "mod+shift+z" },
  Command { id: :cancel_drag, label: "Cancel a drag", keys: "escape" },
]

pub const nudges: List<Command<Nudge>> = [
  Command { id: :shift(0.0, 0.5), label: "Move the box north", keys: "up" },
  Command { id: :shift(0.0, -0.5), label: "Move it south", keys: "down" },
  Command { id: :shift(-0.5, 0.0), label: "Move it west", keys: "left" },
  Command { id: :shift(0.5, 0.0), label: "Move it east", keys: "right" },
  Command { id: :grow(0.5, 0.0), label: "Lengthen it", keys: "shift+up" },
  Command { id: :grow(-0.5, 0.0), label: "Shorten it", keys: "shift+down" },
  Command { id: :grow(0.0, 0.5), label: "Widen it", keys: "shift+right" },
  Command { id: :grow(0.0, -0.5), label: "Narrow it", keys: "shift+left" },
  Command { id: :turn(-5), label: "Turn it left", keys: "q" },
  Command { id: :turn(5), label: "Turn it right", keys: "e" },
  Command { id: :recall, label: "Recall its craft", keys: "delete" },
]

pub const pans: List<Command<Point>> = [
  Command { id: vec2(0.0, 1.0), label: "Pan the chart north", keys: "w" },
  Command { id: vec2(0.0, -1.0), label: "Pan it south", keys: "s" },
  Command { id: vec2(-1.0, 0.0), label: "Pan it west", keys: "a" },
  Command { id: vec2(1.0, 0.0), label: "Pan it east", keys: "d" },
]

var listener = shortcuts.Listener()

// These keys work anywhere on the page.
pub fn run_page_command(event: KeyEvent) {
  if mission.is_under_way { return }
  command = @listener.press(event, page_commands) else return
  match command {
    :choose(craft) => {
      desk.send(craft)
      Window.focus("chart")
    }
    :undo => desk.step_back()
    :redo => desk.step_forward()
    :cancel_drag => desk.drop_trial()
  }
}

// These work only on the chart and the list of craft, since sliders and tabs need the arrows too.
pub fn nudge_box(event: KeyEvent) {
  if mission.is_under_way or desk.is_over { return }
  craft = desk.selected else return
  box: SearchBox = desk.current.plan.get(craft) else return
  nudge = @listener.press(event, nudges) else return
  match nudge {
    :shift(east, north) => desk.set_box(craft, box.moved_by(vec2(east, north)))
    :grow(length, width) => desk.set_box(craft, box.resized(box.length + length, box.width + width))
    :turn(degrees) => desk.set_box(craft, box.turned_by(degrees))
    :recall => desk.recall(craft)
  }
}

// These work only on the chart, where the arrows are taken by the selected box.
pub fn pan_chart(event: KeyEvent) {
  if @listener.press(event, pans) is some(direction) { camera.pan(direction) }
}
