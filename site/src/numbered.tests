import codec
import sha256
import ./plot { last_number }

fn stocks_up_to(last: Number) -> List<Stock> {
  List.filled_by(last, at => stock_of(:numbered(at + 1)))
}

fn has_modest_bloom(genome: Genome) -> Bool { 5 <= genome.flower().petals() <= 26 }

test "every garden has modest plants that can breed, and the hint's pair hide C0" {
  for drawn in stocks_up_to(last_number) {
    for genome in drawn.heirlooms {
      expect genome.flower().can_bear() and genome.flower().can_father()
      expect has_modest_bloom(genome)
    }

    for genome in drawn.heirlooms[..2] { expect genome.carried(:c) == 0 and genome.shown(:c) > 0 }

    expect drawn.gifts.size == 8
    for gift in drawn.gifts {
      expect not gift.genome.flower().is_sterile() and has_modest_bloom(gift.genome)
    }
  }
}

// The kind of a wish, and what may be asked for only once.
fn subject_of(wish: Wish) -> (Text, Text) {
  match wish {
    :petals(least) => ("petals", "{least}")
    :form(form) => ("form", form.name)
    :hue(hue, _) => ("color", hue.name)
    :edge(edge, _) => ("edge", edge.name)
  }
}

test "every garden has all four kinds of wish, asks for nothing twice, and ends in a centifolia" {
  for drawn in stocks_up_to(last_number) {
    subjects = drawn.wishes.map(subject_of)
    expect Set.of(subjects).size == 10 and Set.of(subjects.map(it => it.0)).size == 4
    expect drawn.wish_of(10) == :form(:centifolia)
  }
}

test "in every garden, no heirloom or gift meets the wish of a show that it could live to see" {
  for drawn in stocks_up_to(last_number) {
    var arrivals = drawn.heirlooms.map(genome => (1, genome))
    for at, gift in drawn.gifts { arrivals.push((at + 1, gift.genome)) }
    for (first_show, genome) in arrivals {
      for year in first_show..=first_show + 2 {
        expect not drawn.wish_of(year).is_met_by(Plant { id: 0, genome })
      }
    }
  }
}

test "a crimson gift in year 4 rules out a crimson bloom until year 7, unless it has to be fuller" {
  ivory = Genome { a: (5, 5), b: (4, 4), c: (4, 4) }
  var drawn = Stock {
    ..classic,
    heirlooms: [ivory; 3],
    gifts: List.filled(8, Gift { giver: "a friend", genome: ivory }),
  }

  drawn.gifts[3].genome.pigment = (:red, :red)
  expect ivory.flower().petals() == 13

  year = each(1..=last_year)
  expect is_ready_made(:hue(:crimson, 0), year, drawn) == (4 <= year <= 6)
  expect not is_ready_made(:hue(:crimson, 20), year, drawn)
  expect is_repeat(:hue(:crimson, 20), :hue(:crimson, 0))
}

test "no two gardens have the same wishes, in any order" {
  lists =
    (stocks_up_to(last_number) + [classic]).map(it => it.wishes.map(wish => wish.label()).sorted())
  expect Set.of(lists).size == 1000
}

test "the first hundred gardens ask for every color and at least eight forms" {
  asked = Set.of(stocks_up_to(100).flat_map(it => it.wishes.map(subject_of)))
  expect Hue.all.all(hue => asked.has(("color", hue.name)))
  expect Form.all.count(form => asked.has(("form", form.name))) >= 8
}

fn spell_genome(it: Genome) -> Text {
  "{it.a.0}{it.a.1} {it.b.0}{it.b.1} {it.c.0}{it.c.1} {it.pigment.0.name}+{it.pigment.1.name} {it.cut.0.name}+{it.cut.1.name}"
}

fn spell_wish(wish: Wish) -> Text {
  match wish {
    :hue(_, least) | :edge(_, least) => "{subject_of(wish).1} {least}"
    else => subject_of(wish).1
  }
}

// Players share these numbers. If this fails, undo whatever changed a garden, and leave the digest.
test "every number gives the garden that it always has" {
  var lines = List<Text>()
  for drawn in stocks_up_to(last_number) {
    lines += drawn.heirlooms.map(spell_genome)
    lines += drawn.gifts.map(gift => "{gift.giver} {spell_genome(gift.genome)}")
    lines += drawn.wishes.map(spell_wish)
  }

  expect codec.hex(sha256.sha256(lines.join("\n")))
    == "7607460e35ebf5177c508c630a17d7c2a43d71c3b54fe02655ab935cb414d6c4"
}
