import ./helpers { all_flowers }
import ./reading_helpers { fits }

test "a form's description fits every flower of that form, and no other" {
  form = each(Form.all)
  misread = all_flowers().filter(it => fits(form.description, it) != (form_of(it) == form))
  expect misread == []
}

test "the near misses of a double and a peony keep their names, and don't fit those words" {
  (flower, name, wanted) = each(
    (Flower { a: 5, b: 6, c: 4 }, Form.hose_in_hose, Form.double),
    (Flower { a: 4, b: 5, c: 2 }, Form.ruff, Form.double),
    (Flower { a: 4, b: 6, c: 2 }, Form.ruff, Form.peony),
  )
  expect form_of(flower) == name
  expect not fits(wanted.description, flower)
}

test "each form's example is of that form" {
  form = each(Form.all)
  expect form_of(form.example) == form
}
