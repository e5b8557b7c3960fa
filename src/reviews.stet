// Reads the reviews from CSV, and sorts them into the two groups that are compared.
import csv
import unicode

pub data Group { name: Text, reviews: List<Text> }

pub data Groups {
  left: Group,
  right: Group,
  skipped: Int,  // Rows with no review, or in neither group.
}

// Which columns to read, and which groups to compare. A group that isn't named is inferred.
pub data Selection {
  group_column: Text = "group",
  review_column: Text = "review",
  left: Text? = none,
  right: Text? = none,
}

pub type Problem =
  | no_column(Text)
  | no_group_on_line(Int)
  | no_reviews_in(Text)
  | not_two_groups(List<Text>)
  | same_group

pub fn Problem.message(self) -> Text {
  match self {
    :no_column(name) => "the first row has no column named \"{name}\""
    :no_group_on_line(line) => "line {line}: the review has no group"
    :no_reviews_in(name) => "there are no reviews in the group \"{name}\""
    :not_two_groups(names) => match names {
      [] => "there are no reviews"
      [only] => "two groups are needed, but every review is in \"{only}\""
      else => "choose two of these groups with --left and --right: {names.join(", ")}"
    }
    :same_group => "--left and --right name the same group"
  }
}

pub fn parse(text: Str, selection: Selection) -> Groups {
  var reader = csv.named_reader(text, separator_of(text, selection))
  group_at = column(reader.names, selection.group_column)
  review_at = column(reader.names, selection.review_column)
  both_are_named = selection.left is not none and selection.right is not none

  var groups = Map<Text, Group>(), row_count = 0
  while reader.next() {
    row_count += 1
    name = unicode.trim(reader.row[group_at])
    review = unicode.trim(reader.row[review_at])
    if review.is_empty() { continue }
    if name.is_empty() and not both_are_named { fail Problem.no_group_on_line(reader.line) }
    groups.get_or_insert(unicode.name_key(name), Group { name, reviews: [] }).reviews.push(review)
  }

  (left, right) = choose_sides(groups, selection)
  Groups {
    left: groups[left],
    right: groups[right],
    skipped: row_count - groups[left].reviews.size - groups[right].reviews.size,
  }
}

const separators: List<csv.Separator> = [',', ';', '\t', '|']

// A guess goes by the reviews too, which may hold any separator, so it's only a last resort.
fn separator_of(text: Str, selection: Selection) -> csv.Separator {
  [only] = separators.filter(separator => has_columns(text, separator, selection))
    else return csv.guess_separator(text)
  only
}

// Whether this separator gives the first row both of the wanted columns.
fn has_columns(text: Str, separator: csv.Separator, selection: Selection) -> Bool {
  var reader = csv.reader(text, separator)
  has_row = reader.next() catch _ { return false }
  has_row
    and find_column(reader.row, selection.group_column) is not none
    and find_column(reader.row, selection.review_column) is not none
}

fn column(names: [Text], wanted: Str) -> Int {
  find_column(names, wanted) else fail Problem.no_column(wanted)
}

fn find_column(names: [Text], wanted: Str) -> Int? {
  names.find_where(name => unicode.name_key(name) == unicode.name_key(wanted))
}

// Returns the keys of the left group and the right one.
fn choose_sides(groups: Map<Text, Group>, selection: Selection) -> (Text, Text) {
  left = named_key(groups, selection.left)
  right = named_key(groups, selection.right)
  if left is some(left_key) and right is some(right_key) {
    if left_key == right_key { fail Problem.same_group }
    return (left_key, right_key)
  }

  // They're sorted so that the order of the rows can't flip the poster.
  keys = groups.keys().sorted()
  [first, second] = keys else fail Problem.not_two_groups(keys.map(key => groups[key].name))
  if left == second or right == first { (second, first) } else { (first, second) }
}

fn named_key(groups: Map<Text, Group>, name: Text?) -> Text? {
  given = try name
  key = unicode.name_key(given)
  if not groups.has(key) { fail Problem.no_reviews_in(given) }
  key
}
