// Compares the server's queue with a plain comparison of every pair, on drawn families. The model
// calls none of the server's code, and knows from a table which names are alike.
import random
import server/scenarios
import ./scenes { Camp, FamilyRow, QueueRow, texts_at, whole_family_queue, whole_queue, with_camp }

// Ercan and Erkan are one typo apart.
table Given | spellings: [Str; 2] {
  ayse      | ["Ayşe", "AYSHE"]
  cagri     | ["Çağrı", "Cari"]
  isil      | ["Işıl", "İsil"]
  ercan     | ["Ercan", "ERCAN"]
  erkan     | ["Erkan", "Erkkan"]
}

// So are Doğan and Doğam.
table Surname | spellings: [Str; 3] {
  dogan       | ["Doğan", "Doghan", "DOAN"]
  dogam       | ["Doğam", "Dogam", "Doam"]
  ozturk      | ["Öztürk", "Oeztuerk", "OZTURK"]
  left_out    | ["", "", ""]
}

data Entry { given: Given, surname: Surname, typed: Text, age: Int }

fn Entry.is_close_in_age(self, other: Entry) -> Bool {
  (younger, older) = (min(@age, other.age), max(@age, other.age))
  8 * (older - younger - 2) <= older
}

fn Entry.has_same_name(self, other: Entry) -> Bool {
  @given == other.given and @surname == other.surname
}

fn Entry.has_one_typo(self, other: Entry) -> Bool {
  if @given == other.given {
    return (@surname, other.surname) is (:dogan, :dogam) | (:dogam, :dogan)
  }

  @surname == other.surname
    and @surname != :left_out
    and (@given, other.given) is (:ercan, :erkan) | (:erkan, :ercan)
}

fn Entry.lacks_only_surname(self, other: Entry) -> Bool {
  @given == other.given and (@surname == :left_out) != (other.surname == :left_out)
}

data Record { id: Text, card: Text, entry: Entry, merged_into: Int? = none }

// Why two records were suspected. `merges` has the duplicates whose merges it took.
data Reason { pair: (Int, Int), is_likely: Bool, merges: List<Int> }

// People are positions in `records`, and a pair has the earlier first.
data Model {
  records: List<Record> = [],
  reasons: List<Reason> = [],
  dismissed: Set<(Int, Int)> = Set(),
}

fn pair_of(one: Int, other: Int) -> (Int, Int) { (min(one, other), max(one, other)) }

fn Model.everyone(self) -> List<Int> { List.filled_by(@records.size, who => Int(who)) }
fn Model.counted(self) -> List<Int> { @everyone().filter(who => @records[who].merged_into is none) }

fn Model.on_card(self, card: Str) -> List<Int> {
  @counted().filter(who => @records[who].card == card)
}

fn Model.family_of(self, who: Int) -> List<Int> { @on_card(@records[who].card) }

fn Model.share_card(self, one: Int, other: Int) -> Bool {
  @records[one].card == @records[other].card
}

fn Model.person_behind(self, who: Int) -> Int {
  if @records[who].merged_into is some(other) { @person_behind(other) } else { who }
}

// Returns a record, the one that it's merged into, and so on up to the one that's fed.
fn Model.chain(self, who: Int) -> List<Int> {
  if @records[who].merged_into is some(other) { [who] + @chain(other) } else { [who] }
}

// For each registration of one person and of another that are close in age and fit, this returns
// the merges that make them theirs.
fn Model.ways_to_fit(self, one: Int, other: Int, fit: fn(Entry, Entry) -> Bool) -> List<List<Int>> {
  [ours, theirs] = [one, other].map(who => {
    @everyone().filter(record => @person_behind(record) == who)
  }) else panic("there are two")

  var ways = List<List<Int>>()
  for our in ours {
    for their in theirs {
      (entry, known) = (@records[our].entry, @records[their].entry)
      if one == other or not entry.is_close_in_age(known) or not fit(entry, known) { continue }
      ways.push((@chain(our) + @chain(their)).filter(who => who != one and who != other).sorted())
    }
  }

  ways
}

fn Model.ways_to_look_alike(self, member: Int, other: Int) -> List<List<Int>> {
  @ways_to_fit(member, other, (entry, known) => {
    entry.has_same_name(known) or (entry.has_one_typo(known) and not @share_card(member, other))
  })
}

// A lone given name also takes another match between the two cards.
fn Model.ways_to_match(self, member: Int, other: Int) -> List<List<Int>> {
  in_full = @ways_to_look_alike(member, other)
  given = @ways_to_fit(member, other, (entry, known) => entry.lacks_only_surname(known))
  if given.is_empty() or @share_card(member, other) { return in_full }
  links = @family_of(member).flat_map(ours => {
    @family_of(other).flat_map(theirs => @ways_to_look_alike(ours, theirs))
  })

  link = links.min_by(merges => (merges.size, merges)) else return in_full
  in_full + given.map(merges => merges + link)
}

fn Model.matches(self, member: Int, other: Int) -> Bool {
  not @ways_to_match(member, other).is_empty()
}

fn Model.share_companion(self, member: Int, other: Int) -> Bool {
  not @share_card(member, other) and @family_of(member).any(ours => {
    @family_of(other).any(theirs => ours != member and theirs != other and @matches(ours, theirs))
  })
}

// A dismissal is about two people, whichever records they're kept under now.
fn Model.are_told_apart(self, one: Int, other: Int) -> Bool {
  @dismissed.any(((earlier, later)) => {
    (@chain(earlier).has(one) and @chain(later).has(other))
      or (@chain(earlier).has(other) and @chain(later).has(one))
  })
}

// Returns whether each pair in the queue is likely.
fn Model.queue(self) -> Map<(Int, Int), Bool> {
  counted = @counted()
  var queue = Map<(Int, Int), Bool>()
  for Reason { pair, is_likely, .. } in @reasons {
    if counted.has(pair.0) and counted.has(pair.1) {
      queue[pair] = is_likely or queue.get(pair) == true
    }
  }

  queue
}

fn Model.suspect(edit self, reason: Reason) {
  if @reasons.any(known => known.pair == reason.pair)
      or not @are_told_apart(reason.pair.0, reason.pair.1) {
    @reasons.push_unique(reason)
  }
}

fn Model.examine(edit self, card: Str) {
  for member in @on_card(card) {
    for other in @counted() {
      for merges in @ways_to_match(member, other) {
        is_likely = @share_companion(member, other)
        @suspect(Reason { pair: pair_of(member, other), is_likely, merges })
      }
    }
  }
}

// If `duplicate` is merged, what was suspected of it and `other` goes up its chain.
fn Model.pass_on(edit self, duplicate: Int, other: Int) {
  kept = @records[duplicate].merged_into else return
  if kept == other { return }
  inherited = @reasons.filter(reason => reason.pair == pair_of(duplicate, other))
  for reason in inherited {
    @suspect(Reason { ..reason, pair: pair_of(kept, other), merges: reason.merges + [duplicate] })
  }

  if not inherited.is_empty() { @pass_on(kept, other) }
}

// The kept records lose what they only had through these merges, and nobody else loses anything.
fn Model.undo(edit self, duplicates: [Int]) {
  kept = duplicates.map(who => @person_behind(who))
  for who in duplicates { @records[who].merged_into = none }
  @reasons = @reasons.filter_map(reason => {
    merges = reason.merges.filter(who => not duplicates.has(who))
    is_about_kept = [reason.pair.0, reason.pair.1].any(who => kept.has(@person_behind(who)))
    if is_about_kept and merges != reason.merges { none } else { Reason { ..reason, merges } }
  })

  for who in duplicates {
    for other in @everyone() { @pass_on(other, who) }
  }
}

fn Model.pair_in(self, row: QueueRow) -> (Int, Int) {
  [earlier, later] = [row.earlier, row.later].filter_map(
    id => @records.find_where(record => record.id == id)
  ) else panic("both are registered")
  (earlier, later)
}

// Whatever the history, two people who look alike today, under any of their registrations, have
// been put to a coordinator.
fn Model.check_nobody_is_overlooked(self) {
  queue = @queue()
  for pair, is_likely in @alike_today() {
    expect @are_told_apart(pair.0, pair.1)
      or (queue.get(pair) is some(queued) and queued >= is_likely)
  }
}

fn Model.alike_today(self) -> Map<(Int, Int), Bool> {
  var fresh = Model { records: @records }
  for who in @counted() { fresh.examine(@records[who].card) }
  fresh.queue()
}

// `before` is the server's queue from before a merge that was undone straight away. All of it is
// back, and nothing new is asked about a kept record that wouldn't be without the duplicates.
// `moved` has the others who were on its card meanwhile, as they would be after a join.
fn Model.check_put_back(self, camp: Camp, before: [QueueRow], kept: [Int], moved: [Int] = []) {
  after = whole_queue(camp)
  for was in before {
    now = after.first_where(row => @pair_in(row) == @pair_in(was))
    expect now?.strength == was.strength or now?.strength == "likely"
  }

  var hosting = Model { records: @records }
  for who in moved { hosting.records[who].card = @records[kept[0]].card }
  own = before.map(row => @pair_in(row)) + @alike_today().keys() + hosting.alike_today().keys()
  for pair in after.map(row => @pair_in(row)) {
    if kept.has(pair.0) or kept.has(pair.1) { expect own.has(pair) }
  }
}

fn Model.check(self, camp: Camp) {
  @check_nobody_is_overlooked()
  rows = whole_queue(camp)
  expect rows.map(row => row.strength != "likely").is_sorted()
  expect rows.map(row => (@pair_in(row), row.strength == "likely")).sorted()
    == @queue().map((pair, is_likely) => (pair, is_likely)).sorted()
  expect whole_family_queue(camp) == @grouped_by_cards(rows)
}

fn Model.grouped_by_cards(self, rows: [QueueRow]) -> List<FamilyRow> {
  var entries = Map<List<Text>, FamilyRow>()
  for row in rows {
    (earlier, later) = @pair_in(row)
    cards = Set.of([@records[earlier].card, @records[later].card]).keys()
    first = FamilyRow { strength: row.strength, cards, suspicions: [] }
    entries.get_or_insert(cards.sorted(), first).suspicions.push(row)
  }

  entries.values()
}

// Returns people who have yet to register. At most six are alike, so that all of a member's matches
// are among their best five. Choosing those has its own test.
fn drawn_entries(edit rng: random.Rng) -> List<Entry> {
  surnames: List<Surname> = [:dogan, :dogan, :dogan, :dogam, :ozturk, :left_out, :left_out]
  var entries = List<Entry>()
  first = [Given.ayse, :cagri][rng.below(2)]
  for choices in [[first, first], [Given.isil, :isil], [Given.ercan, :erkan]] {
    youngest = rng.below(100)
    for _ in 0..6 {
      (given, surname) = (choices[rng.below(2)], surnames[rng.below(surnames.size)])
      var words: List<Str> = [given.spellings[rng.below(2)], surname.spellings[rng.below(3)]]
      rng.shuffle(edit words)
      age = youngest + rng.below(5 + youngest / 6)
      entries.push(Entry { given, surname, typed: words.join(" "), age })
    }
  }

  rng.shuffle(edit entries)
  entries
}

// Returns someone, and a live card that they aren't on.
fn Model.draw_move(self, edit rng: random.Rng) -> (Int, Text)? {
  who = try rng.choice(@counted())
  host = try rng.choice(@counted().filter(other => not @share_card(who, other)))
  (who, @records[host].card)
}

// Returns at least one pair, each with the duplicate first.
fn Model.draw_pairs(self, from: Str, to: Str, edit rng: random.Rng) -> List<(Int, Int)> {
  var leaving = @on_card(from), staying = @on_card(to)
  rng.shuffle(edit leaving)
  rng.shuffle(edit staying)
  List.filled_by(1 + rng.below(min(leaving.size, staying.size)), at => (leaving[at], staying[at]))
}

fn Model.arrive(edit self, people: [Int], card: Str) {
  for who in people { @records[who].card = card }
  @examine(card)
}

fn Model.split(edit self, camp: Camp, who: Int) {
  @arrive([who], camp.split([@records[who].id], @records[who].card, camp.park).text_at("number"))
}

fn Model.merge(edit self, camp: Camp, duplicate: Int, kept: Int) {
  expect camp.merge(@records[duplicate].id, @records[kept].id).status() == 201
  @records[duplicate].merged_into = kept
  for other in @counted() { @pass_on(duplicate, other) }
  @examine(@records[kept].card)
}

fn Model.undo_merge(edit self, camp: Camp, who: Int) {
  expect camp.undo_merge(@records[who].id).status() == 200
  kept = @person_behind(who)
  @undo([who])
  for person in [who, kept] { @examine(@records[person].card) }
}

// `carried` has the records that an undo would send back to `from`, and `moved` has those who were
// fed there and in no pair.
data FamilyMerge {
  id: Text,
  from: Text,
  pairs: List<(Int, Int)>,
  carried: List<Int>,
  moved: List<Int>,
}

fn Model.merge_family(
  edit self,
  camp: Camp,
  from: Str,
  to: Str,
  pairs: [(Int, Int)],
) -> FamilyMerge {
  listed = pairs.map(pair => (@records[pair.0].id, @records[pair.1].id))
  id = camp.merge_family(from, to, listed).text_at("id")
  for (duplicate, kept) in pairs { @records[duplicate].merged_into = kept }
  for at, (duplicate, kept) in pairs {
    for other in @counted() { @pass_on(duplicate, other) }
    for (other, _) in pairs[at + 1..] {
      @pass_on(duplicate, other)
      @pass_on(other, kept)
    }
  }

  carried = @everyone().filter(who => @records[who].card == from)
  made = FamilyMerge { id, from, pairs, carried, moved: @on_card(from) }
  @arrive(carried, to)
  made
}

fn Model.undo_family_merge(edit self, camp: Camp, made: FamilyMerge) {
  expect camp.undo_family_merge(made.id).status() == 200
  @undo(made.pairs.map(pair => pair.0))
  @arrive(made.carried, made.from)
  for (_, kept) in made.pairs { @examine(@records[kept].card) }
}

type Step =
  | register
  | add_person
  | correct
  | dismiss
  | merge
  | merge_dismissed
  | merge_by_slip
  | undo_merge
  | move
  | split
  | join
  | merge_family

// Each `try_` method draws whom its step is about, and does nothing if there's nobody to draw.
fn Model.take_step(
  edit self,
  camp: Camp,
  step: Step,
  edit waiting: List<Entry>,
  edit rng: random.Rng,
) {
  match step {
    :register => @try_register(camp, edit waiting, edit rng)
    :add_person => @try_add_person(camp, edit waiting, edit rng)
    :correct => @try_correct(camp, edit waiting, edit rng)
    :dismiss => @try_dismiss(camp, edit rng)
    :merge => @try_merge(camp, edit rng)
    :merge_dismissed => @try_merge_dismissed(camp, edit rng)
    :merge_by_slip => @try_merge_by_slip(camp, edit rng)
    :undo_merge => @try_undo_merge(camp, edit rng)
    :move => @try_move(camp, edit rng)
    :split => @try_split(camp, edit rng)
    :join => @try_join(camp, edit waiting, edit rng)
    :merge_family => @try_merge_family(camp, edit rng)
  }
}

fn Model.try_register(edit self, camp: Camp, edit waiting: List<Entry>, edit rng: random.Rng) {
  family = waiting.split_off(max(waiting.size - 1 - rng.below(3), 0))
  if family.is_empty() { return }
  new = camp.register(camp.park, family.map(entry => (entry.typed[..], entry.age)))
  for at, entry in family {
    @records.push(Record { id: new.people[at], card: new.card, entry })
  }

  @examine(new.card)
}

fn Model.try_add_person(edit self, camp: Camp, edit waiting: List<Entry>, edit rng: random.Rng) {
  card = @records[rng.choice(@counted()) else return].card
  entry = waiting.pop() else return
  ids = texts_at(camp.add_person(card, entry.typed, entry.age), "people", "id")
  @records.push(Record { id: ids[ids.size - 1], card, entry })
  @examine(card)
}

fn Model.try_correct(edit self, camp: Camp, edit waiting: List<Entry>, edit rng: random.Rng) {
  who = rng.choice(@everyone()) else return
  entry = waiting.pop() else return
  expect camp.correct(@records[who].id, entry.typed, entry.age).status() == 200
  @records[who].entry = entry
  @examine(@records[@person_behind(who)].card)
}

fn Model.try_dismiss(edit self, camp: Camp, edit rng: random.Rng) {
  rows = whole_queue(camp)
  row = rng.choice(rows) else return
  expect camp.dismiss(row.id).status() == 204
  pair = @pair_in(row)
  @dismissed.add(pair)
  @reasons.retain(reason => reason.pair != pair)
}

fn Model.try_merge(edit self, camp: Camp, edit rng: random.Rng) {
  rows = whole_queue(camp)
  (earlier, later) = @pair_in(rng.choice(rows) else return)
  (duplicate, kept) = if rng.below(2) == 0 { (earlier, later) } else { (later, earlier) }
  @merge(camp, duplicate, kept)
}

fn Model.try_merge_dismissed(edit self, camp: Camp, edit rng: random.Rng) {
  dismissed = rng.choice(@dismissed.keys()) else return
  duplicate = @person_behind(if rng.below(2) == 0 { dismissed.0 } else { dismissed.1 })
  kept = rng.choice(@counted().filter(other => other != duplicate)) else return
  @merge(camp, duplicate, kept)
}

// Merges any two people, and usually undoes that straight away.
fn Model.try_merge_by_slip(edit self, camp: Camp, edit rng: random.Rng) {
  duplicate = rng.choice(@counted()) else return
  kept = rng.choice(@counted().filter(other => other != duplicate)) else return
  before = whole_queue(camp)
  @merge(camp, duplicate, kept)
  if rng.below(3) == 0 { return }
  @undo_merge(camp, duplicate)
  @check_put_back(camp, before, [kept])
}

fn Model.try_undo_merge(edit self, camp: Camp, edit rng: random.Rng) {
  merged = @everyone().filter(other => @records[other].merged_into is not none)
  @undo_merge(camp, rng.choice(merged) else return)
}

fn Model.try_move(edit self, camp: Camp, edit rng: random.Rng) {
  (who, to) = @draw_move(edit rng) else return
  expect camp.move([@records[who].id], @records[who].card, to).status() == 200
  @arrive([who], to)
}

fn Model.try_split(edit self, camp: Camp, edit rng: random.Rng) {
  @split(camp, rng.choice(@counted()) else return)
}

// Half of the joins are undone, once someone else has been added.
fn Model.try_join(edit self, camp: Camp, edit waiting: List<Entry>, edit rng: random.Rng) {
  (who, to) = @draw_move(edit rng) else return
  from = @records[who].card
  carried = @everyone().filter(other => @share_card(who, other))
  id = camp.join(from, to).text_at("id")
  @arrive(carried, to)
  if rng.below(2) == 0 { return }
  @try_add_person(camp, edit waiting, edit rng)
  expect camp.undo_join(id).status() == 200
  @arrive(carried, from)
}

// A third of the family merges stay, and the rest are undone, straight away or after other steps.
fn Model.try_merge_family(edit self, camp: Camp, edit rng: random.Rng) {
  (who, to) = @draw_move(edit rng) else return
  from = @records[who].card
  pairs = @draw_pairs(from, to, edit rng)
  before = whole_queue(camp)
  var made = @merge_family(camp, from, to, pairs)
  if rng.below(3) == 0 { return }

  @check(camp)
  if rng.below(3) == 0 {
    @undo_family_merge(camp, made)
    @check_put_back(camp, before, pairs.map(pair => pair.1), made.moved)
  } else {
    // Whoever is moved by name here stays put, and a kept record's new card is examined too.
    leaver = rng.choice(@on_card(to)) else panic("a kept record is on it")
    @split(camp, leaver)
    made.carried.retain(other => other != leaver)
    @try_dismiss(camp, edit rng)
    @undo_family_merge(camp, made)
  }
}

test "the queue agrees with a plain comparison of every pair" (seed: u64) with scenarios {
  set_time_limit(120s)
  with_camp(camp => {
    var rng = random.new(seed), model = Model {}
    var waiting = drawn_entries(edit rng)
    for _ in 0..4 {
      var round: List<Step> = [:register, :undo_merge]
      round.extend(Step.all)
      rng.shuffle(edit round)
      for step in round {
        model.take_step(camp, step, edit waiting, edit rng)
        model.check(camp)
      }
    }
  })
}
