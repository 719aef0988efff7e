// Runs generated steps on the server and on a plain list of registrations, and compares them after
// each. The model calls none of the server's code.
import random
import server/scenarios { Reply, kill, move_clock, start }
import ./scenes { Camp, dated_portions, texts_at, with_camp }

// There are six registrations, so that steps often involve the same ones.
type Who = Int where 0 <= it < 6

type Meal = breakfast | lunch | dinner

// A meal with no date or with its present day's, or tomorrow's breakfast.
type Asked = undated(Meal) | dated(Meal) | ahead

// A meal on a day of March.
data Portion { meal: Meal, day: Int }

// How many days a date is from its meal's present day.
type Offset = Int where -1 <= it <= 2

type Hours = Int where 1 <= it <= 24

type Step =
  | move(Who, Who)
  | split(Who)
  | join(Who, Who)
  | undo_join(u8)
  | lose_card(Who)
  | change_kitchen(Who)
  | correct(Who)
  | merge(Who, Who)
  | undo_merge(Who)
  | merge_family(Who, Who, Bool)
  | undo_family_merge(u8)
  | name_collector(Who, Who)
  | drop_collector(Who)
  | serve(Who, Asked)
  | collect(Who, Who, Asked)
  | cancel(Who, Asked)
  | cancel_listed(Who, Who, Asked)
  | wrong_date(Who, Meal, Offset)
  | wait(Hours)
  | next_day
  | crash

type Steps = List<Step> where it.size <= 20

data Record {
  id: Text,
  card: Text,
  merged_into: Who? = none,
  collector: Who? = none,
  eaten: List<Portion> = [],  // on any day
}

// `carried` is those whom undoing it would send back to `from`.
data Join { id: Text, from: Text, carried: List<Who> }

// `in_force` is those of `duplicates` whose merge hasn't been undone since.
data FamilyMerge { id: Text, duplicates: List<Who>, in_force: List<Who>, moved: List<Who> }

data Model {
  records: List<Record> = [],
  kitchen_by_card: Map<Text, Text> = Map(),
  last_on_card: Map<Text, List<Who>> = Map(),  // from when each card was last live
  joins: List<Join> = [],
  family_merges: List<FamilyMerge> = [],  // newest first, and each has a join with its id
  merged: List<Who> = [],  // newest first
  hour: Int = 12,  // in Turkey, where a scene starts just after noon on 1 March
  day_by_meal: [Int; 3] = [1, 1, 1],
}

// Dinner turns to the next day at 04:00, and the other meals at midnight.
fn Model.wait(edit self, hours: Hours) {
  move_clock(1h * hours)
  for _ in 0..hours {
    @hour = (@hour + 1) % 24
    for meal in Meal.all {
      if @hour != (if meal == :dinner { 4 } else { 0 }) { continue }
      @day_by_meal[Int(meal)] += 1
    }
  }
}

fn date_of(day: Int) -> Text {
  if day == 0 { "2027-02-28" } else { "2027-03-{day.zero_pad(2)}" }
}

// Returns the portion that's meant, and the date to send for it.
fn Model.resolve(self, asked: Asked) -> (Portion, Text?) {
  portion = match asked {
    :undated(meal) | :dated(meal) => Portion { meal, day: @day_by_meal[Int(meal)] }
    :ahead => Portion { meal: :breakfast, day: @day_by_meal[Int(Meal.breakfast)] + 1 }
  }

  (portion, if asked is :undated(_) { none } else { date_of(portion.day) })
}

fn Model.is_counted(self, who: Who) -> Bool { @records[who].merged_into is none }

fn Model.person_behind(self, who: Who) -> Who {
  if @records[who].merged_into is some(other) { @person_behind(other) } else { who }
}

const everyone: List<Who> = [0, 1, 2, 3, 4, 5]

fn Model.ids(self, people: [Who]) -> List<Text> { people.map(who => @records[who].id) }

fn Model.records_of(self, who: Who) -> List<Who> {
  everyone.filter(other => @person_behind(other) == who)
}

fn Model.is_hungry(self, who: Who, portion: Portion) -> Bool {
  not @records_of(who).any(other => @records[other].eaten.has(portion))
}

fn Model.on_card(self, card: Str) -> List<Who> {
  everyone.filter(who => @is_counted(who) and @records[who].card == card)
}

fn Model.is_live(self, card: Str) -> Bool { not @on_card(card).is_empty() }

fn Model.collectors_of(self, who: Who) -> List<Who> {
  named = @records_of(who).filter_map(other => @records[other].collector)
  everyone.filter(
    neighbor => neighbor != who and named.any(record => @person_behind(record) == neighbor)
  )
}

fn Model.neighbors_of(self, card: Str) -> List<Who> {
  everyone.filter(who => {
    @records[who].card != card and @collectors_of(who).any(other => @records[other].card == card)
  })
}

fn Model.may_fetch(self, card: Str, who: Who) -> Bool {
  @on_card(card).has(who) or @neighbors_of(card).has(who)
}

fn Model.change_card(edit self, from: Str, to: Str) {
  for edit record in @records {
    if record.card == from { record.card = to }
  }
}

fn Model.move_by_name(edit self, who: Who, to: Str) {
  @records[who].card = to
  for edit join in @joins { join.carried.retain(other => other != who) }
}

fn Model.join(edit self, id: Str, from: Str, to: Str) {
  carried = everyone.filter(other => @records[other].card == from)
  @joins.push(Join { id, from, carried })
  @change_card(from, to)
}

fn Model.is_family_merge(self, join: Join) -> Bool {
  @family_merges.any(decided => decided.id == join.id)
}

fn Model.merge(edit self, who: Who, into: Who) {
  @records[who].merged_into = into
  @merged.insert(0, who)
}

fn Model.undo_merge(edit self, who: Who) {
  @records[who].merged_into = none
  @merged.retain(other => other != who)
  for edit decided in @family_merges { decided.in_force.retain(other => other != who) }
}

fn Model.undo_join(edit self, at: Int) {
  undone = @joins[at]
  for who in undone.carried { @records[who].card = undone.from }
  for edit join in @joins[at..] { join.carried.retain(who => not undone.carried.has(who)) }
}

fn Model.set_collector(edit self, who: Who, neighbor: Who?) {
  for other in @records_of(who) { @records[other].collector = none }
  @records[who].collector = neighbor
}

fn Model.cancel(edit self, reply: Reply, covered: [Who], portion: Portion) {
  due_again = covered.filter(who => not @is_hungry(who, portion))
  expect texts_at(reply, "people", "id") == @ids(due_again)
  expect dated_portions(reply) == (date_of(portion.day), due_again.size)
  for record in due_again.flat_map(who => @records_of(who)) {
    @records[record].eaten.retain(eaten => eaten != portion)
  }
}

// Each `try_` method sends a step's request, checks the reply, and updates the model if it worked.
fn Model.take_step(edit self, camp: Camp, step: Step) {
  match step {
    :move(who, host) => @try_move(camp, who, host)
    :split(who) => @try_split(camp, who)
    :join(who, host) => @try_join(camp, who, host)
    :undo_join(choice) => @try_undo_join(camp, choice)
    :lose_card(who) => @try_lose_card(camp, who)
    :change_kitchen(who) => @try_change_kitchen(camp, who)
    :correct(who) => @try_correct(camp, who)
    :merge(who, into) => @try_merge(camp, who, into)
    :undo_merge(who) => @try_undo_merge(camp, who)
    :merge_family(who, into, has_second_pair) => @try_merge_family(camp, who, into, has_second_pair)
    :undo_family_merge(choice) => @try_undo_family_merge(camp, choice)
    :name_collector(who, neighbor) => @try_name_collector(camp, who, neighbor)
    :drop_collector(who) => @try_drop_collector(camp, who)
    :serve(who, asked) => @try_serve(camp, who, asked)
    :collect(who, bearer, asked) => @try_collect(camp, who, bearer, asked)
    :cancel(who, asked) => @try_cancel(camp, who, asked)
    :cancel_listed(who, bearer, asked) => @try_cancel_listed(camp, who, bearer, asked)
    :wrong_date(who, meal, offset) => @try_wrong_date(camp, who, meal, offset)
    :wait(hours) => @wait(hours)
    :next_day => @wait(24)
    :crash => {
      kill()
      start([])
    }
  }
}

fn Model.try_move(edit self, camp: Camp, who: Who, host: Who) {
  (from, to) = (@records[who].card, @records[host].card)
  works = @is_counted(who) and @is_live(to) and from != to
  expect camp.move([@records[who].id], from, to).status() == if works { 200 } else { 409 }
  if works { @move_by_name(who, to) }
}

fn Model.try_split(edit self, camp: Camp, who: Who) {
  reply = camp.split([@records[who].id], @records[who].card, camp.school)
  expect reply.status() == if @is_counted(who) { 201 } else { 409 }
  if not @is_counted(who) { return }
  @move_by_name(who, reply.text_at("number"))
  @kitchen_by_card[reply.text_at("number")] = camp.school
}

fn Model.try_join(edit self, camp: Camp, who: Who, host: Who) {
  (from, to) = (@records[who].card, @records[host].card)
  works = @is_live(from) and @is_live(to) and from != to
  reply = camp.join(from, to)
  expect reply.status() == if works { 201 } else { 409 }
  if works { @join(reply.text_at("id"), from, to) }
}

fn Model.try_undo_join(edit self, camp: Camp, choice: u8) {
  if @joins.is_empty() { return }
  at = Int(choice) % @joins.size
  works = not @joins[at].carried.is_empty() and not @is_family_merge(@joins[at])
  expect camp.undo_join(@joins[at].id).status() == if works { 200 } else { 404 }
  if works { @undo_join(at) }
}

fn Model.try_lose_card(edit self, camp: Camp, who: Who) {
  lost = @records[who].card
  reply = camp.replace(lost)
  expect reply.status() == if @is_live(lost) { 201 } else { 409 }
  if not @is_live(lost) { return }
  new = reply.text_at("number")
  @change_card(lost, new)
  @kitchen_by_card[new] = @kitchen_by_card.get(lost) else panic("it was issued")
  for edit join in @joins {
    if join.from == lost { join.from = new }
  }
}

fn Model.try_change_kitchen(edit self, camp: Camp, who: Who) {
  card = @records[who].card
  kitchen = if @kitchen_by_card.get(card) == camp.park { camp.school } else { camp.park }
  reply = camp.set_kitchen(card, kitchen)
  expect reply.status() == if @is_live(card) { 200 } else { 409 }
  if @is_live(card) { @kitchen_by_card[card] = kitchen }
}

fn Model.try_correct(self, camp: Camp, who: Who) {
  expect camp.correct(@records[who].id, "Can Kaya", 19).status() == 200
}

fn Model.try_merge(edit self, camp: Camp, who: Who, into: Who) {
  works = @is_counted(who) and @is_counted(into) and who != into
  reply = camp.merge(@records[who].id, @records[into].id)
  expect reply.status() == if works { 201 } else { 409 }
  if not works { return }
  @merge(who, into)
  move_clock(1s)  // A scene's requests take no time, and the next merge has to be newer.
}

fn Model.try_undo_merge(edit self, camp: Camp, who: Who) {
  expect camp.undo_merge(@records[who].id).status() == if @is_counted(who) { 404 } else { 200 }
  @undo_merge(who)
}

fn Model.try_merge_family(edit self, camp: Camp, who: Who, into: Who, has_second_pair: Bool) {
  (from, to) = (@records[who].card, @records[into].card)
  var pairs: List<(Who, Who)> = [(who, into)]
  if has_second_pair and @companions_paired(who, into) is some(second) { pairs.push(second) }

  works = @is_counted(who) and @is_counted(into) and from != to
  reply = camp.merge_family(from, to, pairs.map(pair => (@records[pair.0].id, @records[pair.1].id)))
  expect reply.status() == if works { 201 } else { 409 }
  if not works { return }
  (id, duplicates) = (reply.text_at("id"), pairs.map(pair => pair.0))
  moved = @on_card(from).filter(other => not duplicates.has(other))
  @family_merges.insert(0, FamilyMerge { id, duplicates, in_force: duplicates, moved })
  @join(id, from, to)
  for (duplicate, kept) in pairs.sorted() { @merge(duplicate, kept) }
  move_clock(1s)
}

// Returns the first other person on each of their cards.
fn Model.companions_paired(self, who: Who, into: Who) -> (Who, Who)? {
  duplicate = try @on_card(@records[who].card).first_where(other => other != who)
  kept = try @on_card(@records[into].card).first_where(other => other != into)
  (duplicate, kept)
}

fn Model.try_undo_family_merge(edit self, camp: Camp, choice: u8) {
  if @family_merges.is_empty() { return }
  decided = @family_merges.remove(Int(choice) % @family_merges.size)
  at = @joins.find_where(join => join.id == decided.id) else panic("it has a join")
  expect camp.undo_family_merge(decided.id).text_at("number") == @joins[at].from
  for who in decided.in_force { @undo_merge(who) }
  @undo_join(at)
}

fn Model.try_name_collector(edit self, camp: Camp, who: Who, neighbor: Who) {
  works = @is_counted(who) and @is_counted(neighbor) and who != neighbor
  reply = camp.name_collector(@records[who].id, @records[neighbor].id)
  expect reply.status() == if works { 200 } else { 409 }
  if works { @set_collector(who, neighbor) }
}

fn Model.try_drop_collector(edit self, camp: Camp, who: Who) {
  reply = camp.drop_collector(@records[who].id)
  expect reply.status() == if @is_counted(who) { 200 } else { 409 }
  if @is_counted(who) { @set_collector(who, none) }
}

fn Model.try_serve(edit self, camp: Camp, who: Who, asked: Asked) {
  (portion, date) = @resolve(asked)
  card = @records[who].card
  reply = camp.serve(card, meal: portion.meal.name, date: date)
  expect reply.status() == if @is_live(card) { 200 } else { 409 }
  if not @is_live(card) { return }
  hungry = @on_card(card).filter(member => @is_hungry(member, portion))
  expect texts_at(reply, "people", "id") == @ids(hungry)
  expect reply.text_at("date") == date_of(portion.day)
  for member in hungry { @records[member].eaten.push(portion) }
}

fn Model.try_collect(edit self, camp: Camp, who: Who, bearer: Who, asked: Asked) {
  (portion, date) = @resolve(asked)
  card = @records[bearer].card
  works = @may_fetch(card, who)
  reply = camp.serve(card, [@records[who].id], portion.meal.name, date)
  expect reply.status() == if works { 200 } else { 409 }
  if not works { return }
  expect reply.int_at("portions") == if @is_hungry(who, portion) { 1 } else { 0 }
  if @is_hungry(who, portion) { @records[who].eaten.push(portion) }
}

fn Model.try_cancel(edit self, camp: Camp, who: Who, asked: Asked) {
  (portion, date) = @resolve(asked)
  card = @records[who].card
  reply = camp.cancel(card, meal: portion.meal.name, date: date)
  expect reply.status() == if @is_live(card) { 200 } else { 409 }
  if @is_live(card) { @cancel(reply, @on_card(card), portion) }
}

fn Model.try_cancel_listed(edit self, camp: Camp, who: Who, bearer: Who, asked: Asked) {
  (portion, date) = @resolve(asked)
  card = @records[bearer].card
  works = @may_fetch(card, who)
  reply = camp.cancel(card, [@records[who].id], portion.meal.name, date)
  expect reply.status() == if works { 200 } else { 409 }
  if works { @cancel(reply, [who], portion) }
}

fn Model.try_wrong_date(self, camp: Camp, who: Who, meal: Meal, offset: Offset) {
  if offset == 0 or (offset == 1 and meal == :breakfast) { return }
  (card, date) = (@records[who].card, date_of(@day_by_meal[Int(meal)] + offset))
  expect camp.serve(card, meal: meal.name, date: date).text_at("error") == "wrong_date"
  expect camp.cancel(card, meal: meal.name, date: date).text_at("error") == "wrong_date"
}

fn Model.check_card(self, camp: Camp, card: Str) {
  members = @on_card(card)
  expect camp.people_on(card) == @ids(members)
  if @is_live(card) {
    for asked in Meal.all.map(meal => Asked.undated(meal)) + [:ahead] {
      (portion, date) = @resolve(asked)
      due = camp.due(card, portion.meal.name, date)
      expect due.text_at("date") == date_of(portion.day)
      expect due.int_at("portions") == members.count(who => @is_hungry(who, portion))
      expect texts_at(due, "neighbors", "id").sorted() == @ids(@neighbors_of(card))
    }
  } else {
    expect camp.serve(card).status() == 409
  }

  // A card that no longer works leads to a live one that feeds someone who was on it.
  end = camp.end_of_trail(card)
  were_on_it = @last_on_card.get(card) else panic("every card starts out live")
  expect were_on_it.any(who => @on_card(end).has(@person_behind(who)))

  // That's where most of them are, and a tie goes to the first who registered.
  theirs = were_on_it.map(who => @records[@person_behind(who)].card)
  expect end == theirs.sorted_by(one => -theirs.count(other => other == one))[0]
}

fn Model.note_live_cards(edit self) {
  for card in @kitchen_by_card.keys() {
    if @is_live(card) { @last_on_card[card] = @on_card(card) }
  }
}

fn Model.check_person(self, camp: Camp, who: Who) {
  shown = camp.person(@records[who].id)
  person = @person_behind(who)
  card = @records[person].card
  expect shown.text_at("card") == card and shown.text_at("kitchen") == @kitchen_by_card.get(card)
  expect texts_at(shown, "companions", "id")
    == @ids(@on_card(card).filter(other => other != person))

  joins = @joins.filter(join => join.carried.has(who) and not @is_family_merge(join))
  expect texts_at(shown, "joins", "id") == joins.map(join => join.id)
  expect texts_at(shown, "joins", "from") == joins.map(join => join.from)
  if @records[who].merged_into is some(into) {
    expect shown.text_at("merged_into") == @records[into].id
  } else {
    duplicates = @records_of(who).filter(other => other != who)
    expect texts_at(shown, "duplicates", "id").sorted() == @ids(duplicates)
    expect texts_at(shown, "collectors", "id").sorted() == @ids(@collectors_of(who))
  }
}

fn Model.check_family_merges(self, camp: Camp) {
  listed = camp.coordinator.get("/family-merges")
  expect texts_at(listed, "family_merges", "id") == @family_merges.map(decided => decided.id)
  for at, decided in @family_merges {
    expect texts_at(listed, "family_merges.{at}.pairs", "duplicate.id") == @ids(decided.duplicates)
    expect texts_at(listed, "family_merges.{at}.moved", "id") == @ids(decided.moved)
  }
}

fn Model.check(self, camp: Camp) {
  for card, _ in @kitchen_by_card { @check_card(camp, card) }
  for who in everyone { @check_person(camp, who) }
  expect texts_at(camp.coordinator.get("/merges"), "merges", "duplicate.id") == @ids(@merged)
  @check_family_merges(camp)
  expect camp.head_counts() == [camp.park, camp.school].map(kitchen => {
    everyone.count(who => @is_counted(who) and @kitchen_by_card.get(@records[who].card) == kitchen)
  })
}

fn compare(steps: [Step]) {
  with_camp(camp => {
    // They're all suspected duplicates, which mustn't make a difference.
    var model = Model {}
    for kitchen in [camp.park, camp.park, camp.school] {
      family = camp.register(kitchen, [("Ali Kaya", 40), ("Su Kaya", 9)])
      model.kitchen_by_card[family.card] = kitchen
      for id in family.people { model.records.push(Record { id, card: family.card }) }
    }

    model.note_live_cards()
    for step in steps {
      model.take_step(camp, step)
      model.note_live_cards()
      model.check(camp)
    }
  })
}

test "the server agrees with a plain list of registrations" (steps: Steps) with scenarios {
  compare(steps)
}

// Generated lists are mostly too short to undo a join, or use a collector, after much has changed.
// So each round here has every kind of step, in a new order.
test "the server agrees with that list through a long history" (seed: u64) with scenarios {
  set_time_limit(120s)
  var rng = random.new(seed), steps = List<Step>()
  for _ in 0..4 {
    who = List.filled_by(24, _ => Who(rng.below(6)))
    meal = Meal.all[rng.below(3)]
    asked: Asked = if rng.below(2) == 0 { :undated(meal) } else { :dated(meal) }
    var round: List<Step> = [
      :move(who[0], who[1]),
      :split(who[2]),
      :join(who[3], who[4]),
      :join(who[5], who[6]),
      :undo_join(u8(rng.below(256))),
      :lose_card(who[7]),
      :change_kitchen(who[8]),
      :correct(who[9]),
      :merge(who[10], who[11]),
      :undo_merge(who[12]),
      :merge_family(who[20], who[21], true),
      :merge_family(who[22], who[23], false),
      :undo_family_merge(u8(rng.below(256))),
      :name_collector(who[13], who[14]),
      :drop_collector(who[15]),
      :serve(who[16], asked),
      :serve(who[16], :ahead),
      :collect(who[17], who[18], asked),
      :cancel(who[19], asked),
      :cancel_listed(who[17], who[18], asked),
      :wrong_date(who[16], meal, Offset(rng.below(4) - 1)),
      :wait(Hours(1 + rng.below(24))),
      :next_day,
      :crash,
    ]
    rng.shuffle(edit round)
    steps.append(round)
  }

  compare(steps)
}

// In those histories, everyone soon ends up on one card, and few family merges are accepted. These
// begin with one that follows a join or another, and then mix only the steps that an undo has to
// cope with.
test "the server agrees with that list whatever follows a family merge" (seed: u64) with scenarios {
  set_time_limit(120s)
  var rng = random.new(seed)
  who = List.filled_by(12, _ => Who(rng.below(6)))
  var later: List<Step> = [
    :move(who[0], who[1]),
    :split(who[2]),
    :join(who[3], who[4]),
    :undo_join(u8(rng.below(256))),
    :lose_card(who[5]),
    :merge(who[6], who[7]),
    :undo_merge(who[8]),
    :undo_merge(who[9]),
    :merge_family(who[10], who[11], true),
    :undo_family_merge(u8(rng.below(256))),
    :undo_family_merge(u8(rng.below(256))),
  ]

  rng.shuffle(edit later)
  first: Step = if rng.below(2) == 0 { :join(0, 2) } else { :merge_family(0, 2, rng.below(2) == 0) }
  compare([first, :merge_family(2, 4, rng.below(2) == 0)] + later + [:undo_family_merge(0)])
}

// Two breakfasts are only remembered together after several steps for one person in one day. So
// these histories have little but breakfasts, and the merges that share them.
test "the server agrees with that list through days of collecting ahead" (seed: u64)
    with scenarios {
  set_time_limit(120s)
  var rng = random.new(seed), steps = List<Step>()
  for _ in 0..4 {
    var round: List<Step> = [
      :merge(Who(rng.below(4)), Who(rng.below(4))),
      :undo_merge(Who(rng.below(4))),
      :wait(Hours(12 + rng.below(13))),
    ]
    for asked in [Asked.undated(:breakfast), Asked.ahead] {
      who = List.filled_by(4, _ => Who(rng.below(4)))
      round.append([:serve(who[0], asked), :serve(who[1], asked), :collect(who[2], who[2], asked)])
      round.push(:cancel_listed(who[3], who[3], asked))
    }

    rng.shuffle(edit round)
    steps.append(round)
  }

  compare(steps)
}
