// All that's saved: the game in hand, and what outlasts it.
import json { Json }
import ./forms { Form }
import ./garden { Garden }
import ./plant { Plant }
import ./plot { Number, Plot }

pub data Journal {
  garden: Garden = Garden(),
  // The best scores of the games before this one, in the classic garden and in the numbered ones.
  record: Int = 0,
  records: Map<Number, Int> = Map(),
  album: Map<Form, Plant> = Map(),
}

pub Journal is Json

// A part of a save that couldn't be read. If it's the whole album, its plants can't be counted.
pub type Loss =
  | game
  | record(Plot)
  // Best scores whose gardens' numbers couldn't be read either.
  | stray_records(count: Int)
  | numbered_records
  | all_records
  | plants(count: Int)
  | album

pub data Reading { journal: Journal?, losses: List<Loss> }

// Reads a save. If some of it can't be read, the game, each best score and each pressed plant are
// read one by one, so that only the damaged ones are lost.
pub fn read_save(text: Str) -> Reading {
  claim if json.try_decode<Journal>(text) is some(whole) {
    result.journal == whole and result.losses.is_empty()
  }

  claim if result.journal is none { result.losses == [:game, :all_records, :album] }

  if json.try_decode<Journal>(text) is some(whole) { return Reading { journal: whole, losses: [] } }
  nothing = Reading { journal: none, losses: [:game, :all_records, :album] }
  doc = json.parse(text) catch _ { return nothing }
  if doc.root().value() is not :object(_) { return nothing }

  var found = Journal {}, losses = List<Loss>()
  if doc.root().get("garden") is some(part) {
    if read_alone(`{"garden": ?}`, part) is some(it) {
      found.garden = it.garden
    } else {
      losses.push(:game)
    }
  }

  if doc.root().get("record") is some(part) {
    if read_alone(`{"record": ?}`, part) is some(it) {
      found.record = it.record
    } else {
      losses.push(:record(:classic))
    }
  }

  losses += read_records(doc.at("records"), edit found.records)

  match doc.at("album").value() {
    :list(entries) => {
      var count = 0
      for entry in entries {
        count += 1
        alone = read_alone(`{"album": [?]}`, entry) else continue
        for form, plant in alone.album { found.album[form] = plant }
      }

      if count > found.album.size { losses.push(:plants(count - found.album.size)) }
    }
    :missing | :null => {}
    else => losses.push(:album)
  }

  Reading { journal: found, losses }
}

// Adds each numbered garden's best score that can be read, and returns those that can't.
fn read_records(part: json.Node, edit records: Map<Number, Int>) -> List<Loss> {
  if part.value() is :missing | :null { return [] }
  :list(entries) = part.value() else return [:numbered_records]

  var losses = List<Loss>(), strays = 0
  for entry in entries {
    number = json.try_decode<Number>(entry.item(0).json())
    if number is some(it) and not records.has(it) {
      if read_alone(`{"records": [?]}`, entry)?.records.get(it) is some(score) {
        records[it] = score
      } else {
        losses.push(:record(:numbered(it)))
      }
    } else {
      strays += 1
    }
  }

  if strays > 0 { losses.push(:stray_records(strays)) }
  losses
}

pub fn from_save(text: Str) -> Journal? { read_save(text).journal }

// Reads a save that has nothing but this one part.
fn read_alone(frame: Str, part: json.Node) -> Journal? {
  json.try_decode<Journal>(frame.replace("?", part.json()))
}

// Names what was lost, as in "garden 27's best score and 2 pressed plants".
pub fn name_losses(losses: [Loss]) -> Text {
  var names = losses.map(loss => match loss {
    :game => Text("the game in hand")
    :record(plot) => "{plot.name()}'s best score"
    :stray_records(count) =>
      count.with_noun("numbered garden's best score", "numbered gardens' best scores")
    :numbered_records => "the numbered gardens' best scores"
    :all_records => "every best score"
    :plants(count) => count.with_noun("pressed plant", "pressed plants")
    :album => "the album"
  })

  last = names.pop() else return "nothing"
  if names.is_empty() { last } else { "{names.join(", ")} and {last}" }
}

// Returns the forms that are new to the album, or none if the cross can't be made.
pub fn Journal.sow(edit self, mother_id: Int, father_id: Int, luck: Int) -> List<Form>? {
  claim if result is none { identical(self, old self) }

  // The garden is sown with these very parents and this luck, whenever it can be.
  claim (result is not none, @garden) == sowing(old @garden, mother_id, father_id, luck)
  claim @record == old @record and identical(@records, old @records)
  claim loses_nothing(old @album, @album)
  claim if result is not none {
    every plant in @garden.tray { is_matched(plant, @album) }
  }

  if not @garden.sow(mother_id, father_id, luck) { return none }
  missing = Form.all.filter(form => not @album.has(form))
  for plant in copy @garden.tray { @press(plant) }
  missing.filter(form => @album.has(form))
}

spec fn sowing(garden: Garden, mother_id: Int, father_id: Int, luck: Int) -> (Bool, Garden) {
  var sown = garden
  is_sown = sown.sow(mother_id, father_id, luck)
  (is_sown, sown)
}

// The album has a seedling's form, in a plant that's at least as full.
spec fn is_matched(plant: Plant, album: Map<Form, Plant>) -> Bool {
  if plant.origin is :seed(_, _) and plant.form() is some(form) {
    album.get(form) is some(pressed) and pressed.petals() >= plant.petals()
  } else {
    true
  }
}

// A pressed plant is only ever replaced by a fuller one.
spec fn loses_nothing(earlier: Map<Form, Plant>, later: Map<Form, Plant>) -> Bool {
  every form, plant in earlier {
    later.get(form) is some(pressed) and (pressed == plant or pressed.petals() > plant.petals())
  }
}

fn Journal.press(edit self, plant: Plant) {
  if plant.origin is not :seed(_, _) { return }
  form = plant.form() else return
  if @album.get(form) is some(pressed) and pressed.petals() >= plant.petals() { return }
  @album[form] = plant
}

// The best score in a garden, before the game in hand.
pub fn Journal.record_in(self, plot: Plot) -> Int {
  match plot {
    :classic => @record
    :numbered(number) => @records.get(number) else 0
  }
}

pub fn Journal.start_over(edit self, plot: Plot) {
  // A score counts in the garden that it was made in, and in no other.
  spec played = old @garden.plot
  claim @record_in(played) == max(old @record_in(played), old @garden.score())
  claim every other: Plot {
    other == played or @record_in(other) == old @record_in(other)
  }

  claim identical(@album, old @album)
  claim @garden == Garden(plot: plot)

  score = @garden.score()
  if score > @record_in(@garden.plot) {
    match @garden.plot {
      :classic => @record = score
      :numbered(number) => @records[number] = score
    }
  }

  @garden = Garden(plot: plot)
}
