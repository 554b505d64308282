// Checks the labels that a caller gives to households, and replaces them with numbers.

import ../speed/numbering { narrow }

pub type BadLabels = wrong_label_count(labels: Int, households: Int)

BadLabels is Shown {
  fn text(self) -> Text {
    match self {
      :wrong_label_count(labels, households) =>
        "there are {labels} labels for {households} households"
    }
  }
}

pub type BadGap = same_label(label: Text) | unknown_label(label: Text)

BadGap is Shown {
  fn text(self) -> Text {
    match self {
      :same_label(label) => "a gap needs two labels, but both are \"{label}\""
      :unknown_label(label) => "no household has the label \"{label}\""
    }
  }
}

pub fn check_count(labels: [Text?], households: Size) fails BadLabels {
  if labels.size != households { fail :wrong_label_count(labels.size, households) }
}

pub fn check_pair(labels: [Text?], first: Str, second: Str) fails BadGap {
  if first == second { fail :same_label(first) }
  if not labels.any(label => label == first) { fail :unknown_label(first) }
  if not labels.any(label => label == second) { fail :unknown_label(second) }
}

// Labels are numbered from 1, in the order that they first appear. A household with none has 0.
pub data Labeling { names: List<Text>, number_of: List<u32> }

// The labels of the households before `end`, once each and in the order that they first appear.
pub spec fn names_in(labels: [Text?], end: Int) -> [Text] {
  if not 1 <= end <= labels.size { return [] }
  before = names_in(labels, end - 1)
  if labels[end - 1] is some(name) and not before.has(name) { before + [name] } else { before }
}

pub fn Labeling.new(labels: [Text?]) -> Labeling {
  claim result.names == names_in(labels, labels.size) and result.number_of.size == labels.size
  claim every h, number in result.number_of {
    number <= result.names.size
      and every at, name in result.names { (number == at + 1) == (labels[h] == name) }
  }

  var numbers = Map<Text, Int>(), number_of = List<u32>.filled(labels.size, 0)
  for h, label in labels {
    invariant numbers.keys() == names_in(labels, h)
    invariant every at, name in numbers.keys() { numbers.get(name) == at + 1 }
    invariant every each, number in number_of {
      if each < h and labels[each] is some(name) {
        numbers.get(name) == Int(number)
      } else {
        number == 0
      }
    }

    name = label else continue
    next_number = numbers.size + 1
    number_of[h] = narrow(numbers.get_or_insert(name, next_number))
  }

  Labeling { names: numbers.keys(), number_of }
}

// Whether each household has this label.
pub spec fn members(labels: [Text?], name: Str) -> [Bool] {
  opaque

  claim result.size == labels.size
  claim every h, is_in in result { is_in == (labels[h] == name) }

  labels.map(label => label == name)
}

pub fn find_members(labels: [Text?], name: Str) -> List<Bool> {
  claim result == members(labels, name)

  labels.map(label => label == name)
}

pub spec fn in_either(labels: [Text?], first: Str, second: Str) -> [Bool] {
  labels.map(label => label == first or label == second)
}
