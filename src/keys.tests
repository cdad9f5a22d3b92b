// Presses keys in the real interface and in a plain model of it, and compares the two after each.
import random
import extra/term_ui as ui
import ./app { App, Page }
import ./fishery { Boat, Ground, Net }
import ./plans { Order, Plan }
import ./seasons { Season, SeasonNumber }
import ./view

const up = "\x1b[A"
const down = "\x1b[B"
const right = "\x1b[C"
const left = "\x1b[D"
const escape = "\x1b"
const enter = "\r"

fn keys_in(text: Str) -> List<Text> { text.char_list().map(char => "{char}") }

// Every key that does something. Enter is here more than once, so that seasons get played.
const game_keys = keys_in("123456pgstfuhjkl? qyn\r\r\r\r") + [up, down, left, right, escape]

data Model {
  number: SeasonNumber,
  // The last is the current plan, and the others are those that undo goes back through.
  plans: List<Plan>,
  played: Int = 0,
  week: Int = 0,
  row: Int = 0,
  page: Page = :planner,
  is_asking: Bool = false,
  has_ended: Bool = false,
}

fn Model.plan(self) -> Plan { @plans[@plans.size - 1] }

// What has happened depends on the sea and the plan alone, and not on how the player got there.
fn Model.season(self) -> Season {
  var season = Season.new(@number)
  season.revise(@plan())
  for _ in 0..@played { _ = season.play_week() }
  season
}

fn Model.press(edit self, key: Str) {
  if @is_asking {
    @has_ended = key == "y"
    @is_asking = key != "n" and key != escape
    return
  }

  if key == "q" {
    @is_asking = @played < 8 and (@played > 0 or @plan() != Plan.habitual())
    @has_ended = not @is_asking
    return
  }

  is_closing = key == enter or key == " " or key == escape
  match @page {
    :planner => @press_in_planner(key)
    :help => if is_closing { @page = :planner }
    :haul(_) => if is_closing {
      @page = if @played == 8 { :result } else { :planner }
    }
    :result => if key == escape { @page = :planner }
  }
}

fn Model.press_in_planner(edit self, key: Str) {
  if key == "h" or key == left { @week = max(@week - 1, 0) }
  if key == "l" or key == right { @week = min(@week + 1, 7) }
  if key == "k" or key == up { @row = max(@row - 1, 0) }
  if key == "j" or key == down { @row = min(@row + 1, 4) }
  if key == "u" and @plans.size > 1 { _ = @plans.pop() }
  if key == "?" { @page = :help }
  if key == enter { return @sail() }

  var plan = @plan(), order = plan.weeks[@week][@row]
  if key.to_int() is some(digit) and 1 <= digit <= 6 { order.ground = Ground.all[digit - 1] }
  if key == "p" { order.ground = none }
  if key == "g" { order.net = :gillnet }
  if key == "s" { order.net = :seine }
  if key == "t" { order.net = :trawl }
  for week in @week..8 {
    if week == @week or key == "f" { plan.weeks[week][@row] = order }
  }

  if plan != @plan() and plan.weeks[..@played] == @plan().weeks[..@played] { @plans.push(plan) }
}

fn Model.sail(edit self) {
  if @played == 8 {
    @page = :result
    return
  }

  @page = :haul(@played)
  @plans = [@plan()]
  @week = @played
  @played += 1
  books = @season().books
  if Ground.all.all(ground => not books.is_open(ground)) { @played = 8 }
  if @played < 8 { @week = @played }
}

fn render(edit session: ui.Session, edit state: App) {
  _ = session.render((edit provider) => with ui.View = edit provider { view.show(edit state) })
}

fn check_keys(number: SeasonNumber, keys: [Text]) {
  var state = App.new(number), session = ui.Session.new((80, 24))
  var model = Model { number, plans: [Plan.habitual()] }
  render(edit session, edit state)
  for key in keys {
    session.send_keys(key)
    render(edit session, edit state)
    if key == "n" and model.page is :result {
      model = Model { number: state.season.number, plans: [Plan.habitual()] }
    } else {
      model.press(key)
    }

    expect session.has_quit() == model.has_ended
    if model.has_ended { return }

    expect state.season == model.season()
    expect (state.week, Int(state.boat)) == (model.week, model.row)
    expect (state.page, state.is_asking_to_quit) == (model.page, model.is_asking)
  }
}

test "the keys agree with a plain model" (number: SeasonNumber, seed: Int) {
  var rng = random.new(seed)
  check_keys(number, List.filled_by(60, _ => game_keys[rng.below(game_keys.size)]))
}

// In season 1, habit closes every ground in the second week.
test "every key agrees with the model on every page" {
  before = keys_in(each("jl4", "4\r\rj5", "\r\rjh", "?", "\r", "4q", "\r\r\r", "\r\r\r\r"))
  others = List.filled_by(95, at => "{Char(u8(' ' + at))}").filter(key => not game_keys.has(key))
  check_keys(1, before + others)
  for key in game_keys { check_keys(1, before + [key, "u"]) }
}

test "a whole season agrees with the model, with changes between the weeks" {
  check_keys(1, keys_in("sfjsfjsfjsfjsf" + "4k5u\r\r".repeat(8)) + [escape] + keys_in("1fu\rn2\r"))
}

test "a new season is one drawn at random" {
  var numbers = Set<Int>()
  for _ in 0..5 {
    var state = App.new(1), session = ui.Session.new((80, 24))
    session.send_keys("\r\r\r\rn")
    render(edit session, edit state)
    _ = numbers.add(state.season.number)
  }

  expect numbers.size > 1
}
