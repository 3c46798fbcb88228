import ./sim_fixtures { SmallOffice }

// The sample's form, with other text in one group's fields.
fn form_with(group: Group, people: Str, gifts: Str, usual_dollars: Str) -> OfficeForm {
  var form = OfficeForm(offices.sample)
  form.groups[Int(group)] = GroupForm { people, gifts, usual_dollars }
  form
}

fn problems(form: OfficeForm) -> List<(Field, Problem)> {
  var fields: List<Field> = [:failing]
  for group in Group.all {
    fields.append([:people(group), :gifts(group), :usual_gift(group)])
  }

  found = fields.filter_map(field => form.problem(field).map(problem => (field, problem)))
  expect found.is_empty() == (form.office() is not none)
  found
}

test "figures come back from their form unchanged" (drawn: SmallOffice) {
  for office in [offices.sample, drawn.office()] { expect OfficeForm(office).office() == office }
}

test "a figure at its limit is accepted" {
  form = each(
    form_with(:patrons, "60", "300", "$10,000"),
    form_with(:patrons, "0", "0", "1"),
    form_with(:newcomers, "10,000", "4,721", "25"),
    OfficeForm { ..OfficeForm(offices.sample), failing_percent: each("0", "30%") },
  )
  expect problems(form).is_empty()
}

test "a figure past its limit is refused, and no other is blamed" {
  (people, gifts, usual_dollars, field, problem): (Str, Str, Str, Field, Problem) = each(
    ("10,001", "14", "500", :people(:patrons), :bad_people),
    ("", "14", "500", :people(:patrons), :bad_people),
    ("60", "301", "500", :gifts(:patrons), :too_many_each(300)),
    ("0", "14", "500", :gifts(:patrons), :too_many_each(0)),
    ("10,000", "5,001", "500", :gifts(:patrons), :bad_gifts),
    ("60", "-1", "500", :gifts(:patrons), :bad_gifts),
    ("60", "14", "$0", :usual_gift(:patrons), :bad_usual_gift),
    ("60", "14", "$10,001", :usual_gift(:patrons), :bad_usual_gift),
    ("0", "0", "$25.50", :usual_gift(:patrons), :bad_usual_gift),
  )
  expect problems(form_with(:patrons, people, gifts, usual_dollars)) == [(field, problem)]
}

expect problems(OfficeForm { ..OfficeForm(offices.sample), failing_percent: "31" })
  == [(:failing, :bad_failing)]

test "too many gifts together is said of each group that expects any" {
  var form = form_with(:newcomers, "2,400", "4,767", "25")
  form.groups[Int(Group.lapsed)].gifts = "0"
  expect problems(form) == [Group.newcomers, :regulars, :patrons].map(group => {
    (Field.gifts(group), Problem.too_many_together(5_001))
  })
}
