// An office's figures as they're being typed, and what's wrong with each.
import ../rules/typed_numbers { whole, whole_dollars, whole_percent }
import ./offices { FailingPercent, GiftCount, Group, GroupFigures, Office, People, UsualDollars }

pub data GroupForm { people: Text, gifts: Text, usual_dollars: Text }

// `groups` is in Group's order.
pub data OfficeForm { groups: [GroupForm; 4], failing_percent: Text }

pub type Field = people(Group) | gifts(Group) | usual_gift(Group) | failing

pub type Problem =
  | bad_people
  | bad_gifts
  | too_many_each(most: Int)
  | too_many_together(total: Int)
  | bad_usual_gift
  | bad_failing

pub fn OfficeForm.new(office: Office) -> OfficeForm {
  [a, b, c, d] = office.groups
  OfficeForm {
    groups: [GroupForm(a), GroupForm(b), GroupForm(c), GroupForm(d)],
    failing_percent: "{office.failing_percent}%",
  }
}

fn GroupForm.new(figures: GroupFigures) -> GroupForm {
  GroupForm {
    people: figures.people.with_commas(),
    gifts: figures.gifts.with_commas(),
    usual_dollars: "${figures.usual_dollars.with_commas()}",
  }
}

pub fn OfficeForm.typed(self, field: Field) -> edit Text {
  match field {
    :people(group) => @groups[Int(group)].people
    :gifts(group) => @groups[Int(group)].gifts
    :usual_gift(group) => @groups[Int(group)].usual_dollars
    :failing => @failing_percent
  }
}

pub fn OfficeForm.office(self) -> Office? {
  claim (result is not none) == @is_allowed()
  claim if result is some(office) {
    whole_percent(@failing_percent) == Int(office.failing_percent) and every i, typed in @groups {
      whole(typed.people) == Int(office.groups[i].people)
        and whole(typed.gifts) == Int(office.groups[i].gifts)
        and whole_dollars(typed.usual_dollars) == Int(office.groups[i].usual_dollars)
    }
  }

  [a, b, c, d] = @groups
  groups = [try a.figures(), try b.figures(), try c.figures(), try d.figures()]
  if @total_gifts() > offices.most_gifts { return none }
  Office { groups, failing_percent: try @read_failing() }
}

// The limits are written out again here, so that a slip in one of the constants would show.
pub spec fn OfficeForm.is_allowed(self) -> Bool {
  whole_percent(@failing_percent) is some(percent)
    and 0 <= percent <= 30
    and gifts_in(@groups[0]) + gifts_in(@groups[1]) + gifts_in(@groups[2]) + gifts_in(@groups[3])
      <= 5_000
    and every typed in @groups {
      whole(typed.people) is some(people)
        and whole(typed.gifts) is some(gifts)
        and whole_dollars(typed.usual_dollars) is some(dollars)
        and 0 <= people <= 10_000
        and 0 <= gifts <= 5 * people
        and 1 <= dollars <= 10_000
    }
}

spec fn gifts_in(typed: GroupForm) -> Int { whole(typed.gifts) else 0 }

fn GroupForm.figures(self) -> GroupFigures? {
  (people, gifts) = (try @read_people(), try @read_gifts())
  if gifts > offices.most_gifts_each * people { return none }
  GroupFigures { people, gifts, usual_dollars: try @read_usual_gift() }
}

pub fn OfficeForm.problem(self, field: Field) -> Problem? {
  claim if @is_allowed() { result is none }

  match field {
    :people(group) if @groups[Int(group)].read_people() is none => :bad_people
    :gifts(group) => @gifts_problem(@groups[Int(group)])
    :usual_gift(group) if @groups[Int(group)].read_usual_gift() is none => :bad_usual_gift
    :failing if @read_failing() is none => :bad_failing
    else => none
  }
}

// In the order that the form shows its fields.
pub fn OfficeForm.first_mistake(self) -> Field? {
  fields = Group.all.flat_map(group => [Field.people(group), :gifts(group), :usual_gift(group)])
  (fields + [Field.failing]).first_where(field => @problem(field) is not none)
}

// Any group that expects gifts could bring the total down, so each is told when it's too high.
fn OfficeForm.gifts_problem(self, typed: GroupForm) -> Problem? {
  claim if @is_allowed() and @groups.has(typed) { result is none }

  gifts = typed.read_gifts() else return :bad_gifts
  if typed.read_people() is some(people) and gifts > offices.most_gifts_each * people {
    return :too_many_each(offices.most_gifts_each * people)
  }

  total = @total_gifts()
  if gifts > 0 and total > offices.most_gifts { :too_many_together(total) } else { none }
}

// A figure that can't be read is left out, since it has a problem of its own.
fn OfficeForm.total_gifts(self) -> Int {
  [a, b, c, d] = @groups
  (a.read_gifts() else 0)
    + (b.read_gifts() else 0)
    + (c.read_gifts() else 0)
    + (d.read_gifts() else 0)
}

fn GroupForm.read_people(self) -> People? { People.of(try whole(@people)) }

fn GroupForm.read_gifts(self) -> GiftCount? { GiftCount.of(try whole(@gifts)) }

fn GroupForm.read_usual_gift(self) -> UsualDollars? {
  UsualDollars.of(try whole_dollars(@usual_dollars))
}

fn OfficeForm.read_failing(self) -> FailingPercent? {
  FailingPercent.of(try whole_percent(@failing_percent))
}
