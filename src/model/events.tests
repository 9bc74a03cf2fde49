// A group and its rules as the slow model sees them, and the two files that they're written as.

// A number of games or points, from the side of the player who's named first.
pub data Scoreline { own: Int, other: Int }

pub data Played {
  a: Text,
  b: Text,
  games: List<Scoreline>,  // the points of each finished game
  unfinished: Scoreline?,
  has_points: Bool,  // whether the results list those points
  quitter: Text,     // "" if the match was finished
  line: Int = 0,     // set by `Event.lines`
  is_missed: Bool = false,
}

pub table Measure | text: Str {
  wins            | "highest matches_won"
  league          | "highest 3 * matches_won + matches_drawn - retirements"
  loss_rate       | "lowest matches_lost / matches_played else 0"
  games_lost      | "lowest games_lost"
  game_ratio      | "highest game_ratio"
  point_lead      | "highest points_won - points_lost"
  point_ratio     | "highest point_ratio"
}

const definitions = """
  let game_ratio = games_won / games_lost else 1
  let point_ratio = points_won / points_lost
  """

// One criterion of the chain.
pub data Link { measure: Measure, among_tied: Bool, tie_size: Int? }

// The conditions on a retirement.
pub table When   | text: Str {
  always         | ""
  is_level       | " when games_won = games_lost"
  is_just_behind | " when games_won < games_lost and games_lost < 2"
  has_scored     | " when points_won > 0"
  is_ahead       | " when games_won / games_lost > 1"
}

pub table Treatment | text: Str {
  void              | "void"
  keep              | "keep the score"
  award             | "award 3-0 (4-0, 4-1, 4-0)"
  award_games       | "award 3-0"
  play_out          | "play out to 3 games of 4 points"
  win_by_two        | "play out to 3 games of 4 points, win by 2"
  play_to_two       | "play out to 2 games"
}

pub data RetirementPolicy { when: When, treatment: Treatment }

// The conditions on a withdrawal.
pub table Proviso   | text: Str {
  always            | ""
  mostly_unfinished | " when 2 * retirements > matches_played"
  lost_most         | " when matches_won > 0 and matches_lost > matches_won"
  outscored         | " when points_won < points_lost"
  took_more_games   | " when games_won / games_lost > 1"
}

pub data WithdrawalPolicy { when: Proviso, strikes_out: Bool }

// `position` is where the `withdrew` line is put among the lines so far.
pub data WithdrewLine { name: Text, position: Int }

// A group and its rules.
pub data Event {
  players: List<Text>,
  matches: List<Played>,
  chain: List<Link>,
  on_retirement: List<RetirementPolicy>,
  withdrawals: List<WithdrewLine> = [],
  on_withdrawal: List<WithdrawalPolicy> = [],
}

pub type ResultsLine = played(Played) | withdrew(Text)

pub fn Scoreline.swapped(self) -> Scoreline { Scoreline { own: @other, other: @own } }

pub fn games_score(games: [Scoreline]) -> Scoreline {
  Scoreline {
    own: games.count(game => game.own > game.other),
    other: games.count(game => game.own < game.other),
  }
}

pub fn Played.swapped(self) -> Played {
  games = @games.map(game => game.swapped())
  Played { ..self, a: @b, b: @a, games, unfinished: @unfinished?.swapped() }
}

pub fn Played.all_games(self) -> List<Scoreline> {
  if @unfinished is some(game) { @games + [game] } else { @games }
}

fn Played.text(self) -> Text {
  score = games_score(@games)
  listed = @all_games().map(game => "{game.own}-{game.other}").join(", ")
  points = if @has_points and listed != "" { " ({listed})" } else { "" }
  remark = if @quitter == "" { "" } else { ", {@quitter} retired" }
  "{@a} vs {@b}: {score.own}-{score.other}{points}{remark}"
}

pub fn Link.text(self) -> Text {
  scope = if @among_tied { " among tied" } else { "" }
  "{@measure.text}{scope}{@tie_size.map(size => " when {size} tied") else ""}"
}

pub fn Event.rules_text(self) -> Text {
  chain = @chain.map(link => link.text()).join("\nthen by ")
  on_retirement =
    @on_retirement.map(policy => "on retirement{policy.when.text}: {policy.treatment.text}")
  on_withdrawal = @on_withdrawal.map(policy => {
    "on withdrawal{policy.when.text}: {if policy.strikes_out { "strike out" } else { "walkovers" }}"
  })

  "{definitions}\nrank by {chain}\n{(on_retirement + on_withdrawal).join("\n")}"
}

pub fn link_line(position: Int) -> Int { definitions.lines().size + 1 + position }
pub fn Event.policy_line(self, position: Int) -> Int { link_line(@chain.size) + position }

pub fn Event.lines(self) -> List<ResultsLine> {
  var lines = @matches.map(played => ResultsLine.played(played))
  for withdrawal in @withdrawals {
    lines.insert(withdrawal.position, :withdrew(withdrawal.name))
  }

  for at, edit line in lines {
    if edit line is :played(played) { played.line = at + 1 }
  }

  lines
}

pub fn Event.results_text(self) -> Text {
  texts = @lines().map(line => match line {
    :played(played) => played.text()
    :withdrew(name) if @has_played(name) => "{name} withdrew"
    :withdrew(name) => "{name} withdrew without playing"
  })

  texts.join("\n")
}

pub fn Event.has_withdrawn(self, name: Str) -> Bool {
  @withdrawals.any(withdrawal => withdrawal.name == name)
}

pub fn Event.has_played(self, name: Str) -> Bool {
  @matches.any(played => played.a == name or played.b == name)
}
