// The state of the interface, and what the player can do to it. Nothing here knows about the
// screen.
import ./fishery { Boat, Ground, Net, Week, boat_count, week_count }
import ./plans { Order, Plan }
import ./projections { Outlook }
import ./seasons { Season, SeasonNumber }

pub type Page = planner | haul(Week) | result | help

// What the player is asked before a step that can't be undone.
pub type Question = sail(Week) | quit

// How a go ended.
pub data Score { season_title: Text, kroner: Int }

fn score_of(season: Season) -> Score {
  Score { season_title: season.title(), kroner: season.books.score() }
}

pub type App {
  pub readonly season: Season,
  // This is the season's outlook, kept so that it isn't worked out again for every frame.
  pub readonly outlook: Outlook,
  pub readonly page: Page = :planner,
  pub readonly question: Question? = none,
  // The selected cell of the table.
  pub readonly boat: Boat = :terna,
  pub readonly week: Week = 0,
  // The plans that `undo` goes back through, since the last week was played.
  earlier_plans: List<Plan> = [],
  // Why the last key was refused. This is usually empty.
  pub readonly message: Text = "",
  // Every go that has been played to its end, in order. These are only shown on quitting.
  pub readonly scores: List<Score> = [],
}
  // The projection on the screen is never out of date.
  claim @outlook == @season.outlook()
  claim if @page is :result { @season.is_over() }
  // The week that the player is asked about is the one that would be played.
  claim if @question is some(:sail(week)) { @season.next_week() == week }
  // Nothing that the player does, not even undo, reaches back into a week that has been played.
  claim every method { @season.continues(old @season) }
  // While a played week is selected, only undo changes the plan, and only undo or sailing changes
  // what there is to undo.
  claim every method except [undo, adopt] {
    if (old @season).is_played(old @week) { @season.plan == old @season.plan }
  }
  claim every method except [undo, sail] {
    if (old @season).is_played(old @week) { @earlier_plans == old @earlier_plans }
  }

pub fn App.new(season_number: SeasonNumber, has_gales: Bool = false) -> App {
  start(Season.new(season_number, has_gales), scores: [])
}

// Another season of the same kind.
pub fn App.new_season(self, number: SeasonNumber) -> App {
  start(Season.new(number, @season.has_gales()), copy @scores)
}

// Another go at the season. Of the interface's state, only the scores carry over.
pub fn App.again(self) -> App {
  claim result.season == @season.again() and result.scores == @scores
  claim result.page is :planner and result.question is none and result.message.is_empty()
  claim result.boat is :terna and result.week == 0 and result.earlier_plans.is_empty()

  start(@season.again(), copy @scores)
}

fn start(season: Season, take scores: List<Score>) -> App {
  App { season, outlook: season.outlook(), scores }
}

// Says why a key did nothing.
pub fn App.refuse(edit self, message: Str) { @message = message }

pub fn App.selected_order(self) -> Order { @season.plan.order(@week, @boat) }

// The selection stops at the table's edges.
pub fn App.move_by(edit self, weeks: i8, boats: i8) {
  @week = (@week + weeks).clamp(0, week_count - 1)
  @boat = Boat.all[(Int(@boat) + boats).clamp(0, boat_count - 1)]
  @message.clear()
}

// With no ground, the boat stays in port.
pub fn App.choose_ground(edit self, ground: Ground?) {
  @give_order(Order { ..@selected_order(), ground }, until: @week)
}

pub fn App.choose_net(edit self, net: Net) {
  @give_order(Order { ..@selected_order(), net }, until: @week)
}

// Gives the selected boat the same order for the rest of the season.
pub fn App.fill_row(edit self) { @give_order(@selected_order(), until: week_count - 1) }

fn App.give_order(edit self, order: Order, until: Week) {
  claim if (old @season).is_played(old @week) { @differs_only_in_message(old self) }

  if @season.is_played(@week) {
    return @refuse("That week has been played. You can only change the weeks ahead.")
  }

  var plan = copy @season.plan
  for week in @week..=until { plan.set(week, @boat, order) }
  @message.clear()
  if plan != @season.plan { @earlier_plans.push(@season.plan) }
  @adopt(plan)
}

pub fn App.undo(edit self) {
  @message.clear()
  plan = @earlier_plans.pop() else return @refuse("There's no change of plan to undo.")
  @adopt(plan)
}

fn App.adopt(edit self, plan: Plan) {
  @season.revise(plan) catch _ {
    panic("orders are for the weeks ahead, and sailing drops the earlier plans")
  }

  @outlook = @season.outlook()
}

// Asks about the next week, or shows the result again if there isn't one.
pub fn App.ask_to_sail(edit self) {
  @message.clear()
  if @season.next_week() is some(week) { @question = :sail(week) } else { @page = :result }
}

// Plays the week that the player was asked about.
pub fn App.sail(edit self) {
  proved require @question is some(:sail(_))

  claim @season.plan == old @season.plan
  claim @has_scores_after(old self)
  claim Season.play_week.calls.size == @season.reports.size - old @season.reports.size

  // The player loses the weeks that remain only if this one left every ground closed.
  claim if (old @season).next_week() is some(week) {
    @season.reports.size
      == if Ground.all.any(ground => @season.reports[week].books_after.is_open(ground)) {
        week + 1
      } else {
        week_count
      }
  }

  @question = none
  played = @season.play_week()
  @earlier_plans.clear()

  // No ground ever reopens, so there would be nothing to decide in the weeks that remain.
  if @season.books.is_every_ground_closed() { @season.play_to_end() }
  if @season.is_over() { @scores.push(score_of(@season)) }

  @outlook = @season.outlook()
  @page = :haul(played)
  @week = @season.next_week() else played
}

pub fn App.open_help(edit self) { @page = :help }

pub fn App.close_page(edit self) {
  @page = if @page is :haul(_) and @season.is_over() { :result } else { :planner }
}

// A season isn't saved, so leaving in the middle of one loses it.
pub fn App.has_season_to_lose(self) -> Bool {
  not @season.is_over() and (@season.is_played(0) or @season.plan != Plan.habitual())
}

pub fn App.ask_to_quit(edit self) { @question = :quit }

pub fn App.drop_question(edit self) { @question = none }

// The rest of this file is terms for the claims about what a key may change.

pub spec fn App.differs_only_in_message(self, other: App) -> Bool {
  self == App { ..other, message: @message }
}

// Whether every change that could be undone in `earlier` still can be.
pub spec fn App.keeps_undo_of(self, earlier: App) -> Bool {
  earlier.earlier_plans.is_prefix_of(@earlier_plans)
}

// Whether the scores are those of `earlier`, followed by this go's just if it has ended since.
pub spec fn App.has_scores_after(self, earlier: App) -> Bool {
  if @season.is_over() and not earlier.season.is_over() {
    @scores == earlier.scores + [score_of(@season)]
  } else {
    @scores == earlier.scores
  }
}
