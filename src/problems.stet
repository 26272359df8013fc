// The mistakes in the input that stop a run, and the message for each.
import csv
import ./subsets { max_finalists }

pub data BadLine { line: Int, problem: Problem }

pub type Problem =
  | bad_csv(csv.ErrorKind)
  | missing_header
  | different_header
  | joined_rows
  | blank_name
  | ditto_name
  | unprintable_name
  | beats_itself(Text)
  | too_many_finalists(Text)
  | not_a_finalist(Text)
  | listed_twice(Text)

pub fn Problem.message(self) -> Text {
  match self {
    :bad_csv(kind) => "{kind.message()}"
    :missing_header => "expected a header with the columns winner and loser"
    :different_header =>
      "this header differs from the first: winner and loser have to be in the same columns"
    :joined_rows => "a stray quote or a ditto mark may have joined rows: "
      + "two or more of this row's lines have enough commas to be rows"
    :blank_name => "a project's name is blank"
    :ditto_name => "a project's name is only a ditto mark: write out the name that it stands for"
    :unprintable_name => "a project's name has a control character"
    :beats_itself(name) => "\"{name}\" is both the winner and the loser"
    :too_many_finalists(name) =>
      "\"{name}\" is one more than the limit of {max_finalists} finalists"
    :not_a_finalist(name) => "\"{name}\" isn't in the list of finalists"
    :listed_twice(name) => "\"{name}\" is listed twice"
  }
}
