// The reasons that a change to the book can be turned down.
import time { Date }

pub type Refusal =
  | gone
  | code_taken(code: Text)
  | code_merged(code: Text, kept: Text)
  | unknown_code(code: Text)
  | mark(text: Text)
  | merged_with_itself
  | name_taken(name: Text)
  | household_has_members
  | program_has_activities
  | program_has_views
  | view_has_claims
  | units_differ
  | unit_is_shared
  | dates_reversed
  | newness_needs_date
  | not_supported
  | warning_unchecked
  | already_imported
  | second_head_count(line: Int, earlier: Int)
  | two_programs(name: Text)
  | two_activities(title: Text, date: Date)
  | shared_old_name(name: Text, holders: List<Text>)

pub fn Refusal.message(self) -> Text {
  match self {
    :gone => "Something that this refers to has been removed from the book."
    :code_taken(code) => "{code} is already in the register."
    :code_merged(code, kept) => "{code} was merged into {kept}, so it can't be used again."
    :unknown_code(code) => "{code} isn't in the register."
    :mark(text) => "“{text}” is a mark for “not known”, so it can't be a code or an area."
    :merged_with_itself => "A record can't be merged with itself."
    :name_taken(name) => "The name “{name}” is already in use."
    :household_has_members => "This household still has members. Move or remove them first."
    :program_has_activities => "This program still has activities. Move or remove them first."
    :program_has_views => "A saved view counts this program. Change that view first."
    :view_has_claims => "A claim rests on this view. Tie it to another view first."
    :units_differ => "A share has to be out of a view that counts the same thing as its own."
    :unit_is_shared => "A share compares this view with another, so both have to count the same thing. Set that claim to be out of everyone who came first."
    :dates_reversed => "This view would end before it begins."
    :newness_needs_date =>
      "Give a From date, since those who came before it are the ones who are returning."
    :not_supported => "Only a supported claim can be signed off."
    :warning_unchecked => "This claim has a warning. Check that before you sign it."
    :already_imported => "This import has been made already. Choose the file again."
    :second_head_count(line, earlier) => "Line {line}: This activity has a head count on line {earlier} too. Give one total, or a title for each session."
    :two_programs(name) => "The book has more than one program called “{name}”, with different spaces. Rename one, or move its activities and remove it."
    :two_activities(title, date) => "The book has more than one “{title}” on {date}. Give each its own title, here and on the sheet."
    :shared_old_name(name, holders) => "{name} is an old name of {holders.join(" and ")}. On the sheet, use the name that the right one has today."
  }
}
