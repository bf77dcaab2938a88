// The words for each way in which the rules can refuse something.
import ./rules/appointing
import ./rules/directory { Directory }
import ./rules/edits
import ./rules/extending
import ./rules/problems { Problem }
import ./wording

pub const changed_elsewhere = "That has been changed or removed in another tab."

const second_sale_advice = "Record the sale of its owner only if the whole group was sold. "
  + "Otherwise, end its staff’s jobs and enter new ones at the buyer."

pub fn not_saved(refusal: edits.Refusal) -> Text {
  match refusal {
    :changed_elsewhere => changed_elsewhere
    :chosen_person_left => "Someone you chose has since been removed from the directory."
    :still_appointed =>
      "They’re on an appointed panel, so they have to stay until its last day has gone by."
    :author_appointed => "They wrote a change whose panel is appointed. Withdraw the appointment and take them off the change, or delete the change once its review is over."
    :author_of_finished =>
      "They wrote a change whose review is over, so it can’t be edited. Delete that change first."
    :one_employer_to_be => "Those two will be one employer, by a takeover that’s still to come. If its day has changed, remove it first."
    :due_to_be_bought => "That company is due to be bought, by a takeover that’s still to come. If that has changed, remove it first. {second_sale_advice}"
    :problem(problem) => describe(problem)
  }
}

fn describe(problem: Problem) -> Text {
  match problem {
    :nameless_person => "Enter the volunteer’s name."
    :name_taken => "Another volunteer has that name."
    :subject_listed_twice => "A volunteer’s subject is listed twice."
    :nameless_company => "Enter the company’s name."
    :company_spelled_twice => "A company is spelled in two ways."
    :untitled_work => "Enter what the work was."
    :needs_another_person => "Choose who else was involved."
    :unknown_person => "It names someone who isn’t in the directory."
    :author_missing => "An author has to stay in the directory. Take them off their changes first."
    :already_one_employer => "Those two are already one employer."
    :bought_twice => "That company has already been bought. {second_sale_advice}"
    :muddled_changes => "Its changes are missing, or something in them is listed twice."
  }
}

// The buttons say this first, so `:author_not_chosen` below is only a last resort.
pub fn unchosen_author(typed: Str) -> Text {
  "“{typed.trim()}” is typed under Authors, but not chosen. Choose it from the list, or clear it."
}

pub fn not_appointed(refusal: appointing.Refusal) -> Text {
  match refusal {
    :author_not_chosen => "A name is typed under Authors, but not chosen. Nobody was appointed."
    :panel_changed =>
      "The change, its panel or its days have changed since you were asked. Nobody was appointed."
    :panel_fails => "That panel no longer holds. Nobody was appointed."
    :problem(problem) => describe(problem)
  }
}

pub fn not_extended(directory: Directory, refusal: extending.Refusal) -> Text {
  match refusal {
    :replaced => "The records have been replaced since you were asked."
    :withdrawn => "That appointment has been withdrawn since you were asked."
    :extended(last) => "That appointment has been extended to {wording.day(last)} since you were asked. Cancel, and start again if it needs longer."
    :ended(last) => "That appointment ended on {wording.day(last)}, so it can’t be extended."
    :no_day => "Enter the new last day."
    :not_later(last) => "The new last day has to be after the present one, {wording.day(last)}."
    :in_conflict(conflicts) => "The panel would have a conflict on the added days. "
      + conflicts.map(it => wording.late_conflict(directory, it)).join(" ")
    :busy(reviewers, others) => {
      reviews = others.map(it => "“{it.title}” {wording.when(it.days)}")
      "That would put {wording.names(directory, reviewers)} over the limit on panels, because of {wording.list(reviews)}."
    }
  }
}

pub const not_withdrawn =
  "That appointment is over, or another tab has withdrawn, extended or replaced it."
