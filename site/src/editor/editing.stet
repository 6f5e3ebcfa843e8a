// The shop that's in the editor, its earlier versions, and the tool in the player's hand.
import extra/undo { History }
import ../rules/design { Change, Design, Square, Tile, Title, bare_shop }
import ../rules/playable { problems_in }
import ../searching
import ../shops

pub type Tool = tile(Tile) | route(who: Int)

var id: Int? = none
pub var design = bare_shop()
pub live floor = @design.layout.floor()
pub live customers = @design.layout.customers()
pub live problems = problems_in(@design.layout)
pub live playable = searching.playable(@design)
pub live is_unsaved = @id is some(id) and shops.is_unsaved(id)

const first_tool = Tool.tile(:rack)
var chosen_tool = first_tool

// Undo, or another tab, may take away the shopper whose route is being drawn.
pub live tool: Tool = if @chosen_tool is :route(who) and who >= @customers.size {
  first_tool
} else {
  @chosen_tool
}

var history = History<Design>.new(max_steps: Size.largest())
pub live can_undo = @history.can_undo()

// A spell of typing in the title is one edit.
var is_typing = false

// Coming back from playing a shop leaves its edits there to be undone.
pub fn open(id: Int, design: Design) {
  if @id == id and @design == design { return }
  @id = id
  @design = design
  @history.clear()
  @chosen_tool = first_tool
  @is_typing = false
}

live kept: Design? = if @id is some(id) { shops.get(id) } else { none }

// Otherwise the next edit or Undo would erase what another tab has done.
task follow_other_tabs {
  restart on @kept

  if @id is some(id) and @kept is some(kept) { open(id, kept) }
}

pub fn make(change: Change) {
  before = copy @design
  @design.apply(change)
  if @design == before { return }
  is_retitling = change is :retitle(_)
  if not (is_retitling and @is_typing) { @history.record(before) }
  @is_typing = is_retitling
  keep()
}

// While the field is blank, the shop has the title that it had before this spell of typing.
pub fn type_title(text: Str) {
  if not text.is_blank() and Title.of(text) is some(title) {
    make(:retitle(title))
  } else if @is_typing {
    undo()
  }
}

pub fn stop_typing() { @is_typing = false }

pub fn undo() {
  @is_typing = false
  if @history.undo(edit @design) { keep() }
}

fn keep() { shops.keep(@id else return, @design) }

pub fn take_up(tool: Tool) { @chosen_tool = tool }

pub fn use_tool(square: Square) {
  match @tool {
    :tile(tile) => make(:place(square, tile))
    :route(who) => make(:walk_to(who, square))
  }
}

pub fn step_back() {
  if @tool is :route(who) { make(:step_back(who)) }
}

// Those after her move up, so the tool mustn't go on to draw someone else's route.
pub fn remove_shopper(who: Int) {
  if @tool is :route(_) { take_up(first_tool) }
  make(:remove_shopper(who))
}
