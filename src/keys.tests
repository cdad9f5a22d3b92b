// Presses keys in the real interface and in a plain model of it, and compares the two after each.
import random
import ./app { Page }
import ./driver { Game, Screen, down, enter, escape, left, play, right, sail, seine_everywhere, up }
import ./fishery { Boat, Ground, Net }
import ./plans { Order, Plan }
import ./seasons { Season, SeasonNumber, season_after }

pub fn keys_in(text: Str) -> List<Text> { text.char_list().map(char => "{char}") }

// Every key that does something.
pub const game_keys = keys_in("123456pgstfurhjkl? qyn\r") + [up, down, left, right, escape]

// Enter and y come together more often than by chance, so that seasons get played.
pub fn random_keys(seed: Int) -> List<Text> {
  moves = game_keys.map(key => List.filled(1, key)) + List.filled(4, keys_in(sail))
  var rng = random.new(seed)
  List.filled_by(60, _ => moves[rng.below(moves.size)]).flat_map(move => copy move)
}

data Model {
  number: SeasonNumber,
  has_gales: Bool,
  // The last is the current plan, and the others are those that undo goes back through.
  plans: List<Plan>,
  played: Int = 0,
  week: Int = 0,
  row: Int = 0,
  page: Page = :planner,
  is_asking_to_sail: Bool = false,
  is_asking_to_quit: Bool = false,
  has_ended: Bool = false,
}

fn Model.plan(self) -> Plan { @plans[@plans.size - 1] }

// What has happened depends on the sea and the plan alone, and not on how the player got there.
fn Model.season(self) -> Season { season_after(@number, @plan(), @played, @has_gales) }

// Returns the message for a key that's refused, and so changes nothing.
fn Model.message_for(self, key: Str) -> Text? {
  if @page is not :planner or @is_asking_to_sail or @is_asking_to_quit { return none }
  if keys_in("123456pgstf").has(key) and @week < @played {
    return "That week has been played. You can only change the weeks ahead."
  }

  if key == "r" and @played < 8 { return "You can play this season again once it's over." }
  none
}

fn Model.press(edit self, key: Str) {
  if @is_asking_to_quit {
    @has_ended = key == "y"
    @is_asking_to_quit = key != "n" and key != escape
    return
  }

  if key == "q" {
    @is_asking_to_sail = false
    @is_asking_to_quit = @played < 8 and (@played > 0 or @plan() != Plan.habitual())
    @has_ended = not @is_asking_to_quit
    return
  }

  if @is_asking_to_sail {
    @is_asking_to_sail = key != "y" and key != "n" and key != escape
    if key == "y" { @sail() }
    return
  }

  if key == "r" and @page is :planner | :result and @played == 8 {
    self = Model { number: @number, has_gales: @has_gales, plans: [@plan()] }
    return
  }

  is_closing = key == enter or key == " " or key == escape
  match @page {
    :planner => @press_in_planner(key)
    :help => if is_closing { @page = :planner }
    :haul(_) => if is_closing {
      @page = if @played == 8 { :result } else { :planner }
    }
    :result => if key == escape { @page = :planner }
  }
}

fn Model.press_in_planner(edit self, key: Str) {
  if key == "h" or key == left { @week = max(@week - 1, 0) }
  if key == "l" or key == right { @week = min(@week + 1, 7) }
  if key == "k" or key == up { @row = max(@row - 1, 0) }
  if key == "j" or key == down { @row = min(@row + 1, 4) }
  if key == "u" and @plans.size > 1 { _ = @plans.pop() }
  if key == "?" { @page = :help }
  if key == enter and @played == 8 { @page = :result }
  if key == enter and @played < 8 { @is_asking_to_sail = true }

  var plan = @plan(), order = plan.weeks[@week][@row]
  if key.to_int() is some(digit) and 1 <= digit <= 6 { order.ground = Ground.all[digit - 1] }
  if key == "p" { order.ground = none }
  if key == "g" { order.net = :gillnet }
  if key == "s" { order.net = :seine }
  if key == "t" { order.net = :trawl }
  for week in @week..8 {
    if week == @week or key == "f" { plan.weeks[week][@row] = order }
  }

  if plan != @plan() { @plans.push(plan) }
}

fn Model.sail(edit self) {
  @page = :haul(@played)
  @plans = [@plan()]
  @week = @played
  @played += 1
  books = @season().books
  if Ground.all.all(ground => not books.is_open(ground)) { @played = 8 }
  if @played < 8 { @week = @played }
}

fn is_listing_grounds(screen: Screen) -> Bool { screen.contains("6 Nordkapp") }

fn shows_message(screen: Screen) -> Bool {
  [
    "That week has been played.",
    "You can play this season again",
    "no change of plan to undo.",
  ].any(message => screen.contains(message))
}

fn shows_target(screen: Screen, season: Season) -> Bool {
  target = season.needed_worth() else return false
  screen.contains(
    if target == 0 { "Every crew has its living." } else { "The fleet must average {target}." }
  )
}

fn check_keys(number: SeasonNumber, keys: [Text], has_gales: Bool = false) {
  var game = Game.new(number, has_gales)
  var model = Model { number, has_gales, plans: [Plan.habitual()] }
  _ = game.screen()
  for key in keys {
    screen = game.press(key)
    state = game.state
    if model.message_for(key) is some(message) {
      expect screen.advice() == message
    } else if key == "n" and model.page is :result {
      model = Model { number: state.season.number, has_gales, plans: [Plan.habitual()] }
    } else {
      model.press(key)
    }

    expect screen.has_quit == model.has_ended
    if model.has_ended { return }

    expect state.season == model.season()
    expect (state.week, Int(state.boat)) == (model.week, model.row)
    expect state.page == model.page
    expect shows_target(screen, state.season)
      == (is_listing_grounds(screen) and not shows_message(screen))
    expect screen.contains("Give up this season?") == model.is_asking_to_quit
    expect screen.contains("Sail week") == model.is_asking_to_sail
    expect screen.contains("Sail week {model.played + 1}?") == model.is_asking_to_sail
  }
}

test "the keys agree with a plain model" (number: SeasonNumber, seed: Int) {
  check_keys(number, random_keys(seed))
}

test "the keys agree with the model in a season with gales" (number: SeasonNumber, seed: Int) {
  check_keys(number, random_keys(seed), has_gales: true)
}

// These lead to every page and every question in season 1, where habit closes every ground in the
// second week.
pub fn openings() -> List<Text> {
  pages: List<Text> = ["jl4", "4{play}j5", "{play}jh", "?", sail, "{play}{sail}", "{play}{play}"]
  questions: List<Text> = ["4q", "\r", "jl4\r", "{play}jh\r", "4\rq"]
  pages + questions
}

pub fn unused_keys() -> List<Text> {
  List.filled_by(95, at => "{Char(u8(' ' + at))}").filter(key => not game_keys.has(key))
}

test "every key agrees with the model on every page, and under every question" {
  before = keys_in(each(openings()))
  check_keys(1, before + unused_keys())
  for key in game_keys { check_keys(1, before + [key, "u"]) }
}

// From the last boat, each k in the seasons below selects another.
const seine_then_havorn = "{seine_everywhere}jjjj"

test "a whole season agrees with the model, with changes between the weeks" {
  season = keys_in(seine_then_havorn + "4k5u{play}".repeat(8))
  check_keys(1, season + [escape] + keys_in("1fu\rn2\ry"), has_gales: each(false, true))
}

test "every key agrees with the model on the table of a season that's over" {
  before = keys_in("jl4{play}l5{play}") + [escape] + keys_in("jh")
  check_keys(1, before + unused_keys())
  for key in game_keys { check_keys(1, before + [key, "u"]) }
}

test "a second go agrees with the model, and so does a third" {
  season = keys_in("4k5ujs{play}".repeat(8))
  keys = keys_in(seine_then_havorn) + season + keys_in("ru") + season + [escape] + keys_in("ruq")
  check_keys(1, keys, has_gales: each(false, true))
}
