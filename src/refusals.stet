// Why a well-formed request can't be carried out. These name parts and days, so that whoever sent
// it can see what to mend.
import json
import time { Date }
import server/http { Response }
import ./parts { PartNumber }
import ./timeline

// `part` is replaced on `day`, and comes to be `fed`, whose group switches on `group_day`.
pub data Feed { part: PartNumber, day: Date, fed: PartNumber, group_day: Date }

pub type Refusal =
  | day_has_passed(day: Date)
  // On this day each part of the path holds the next, and the last is the first again.
  | contains_itself(day: Date, path: List<PartNumber>)
  | no_list(assembly: PartNumber)
  | unusable_number(assembly: PartNumber)
  | used_before_from(part: PartNumber, assembly: PartNumber, from: Date)
  | already_replaced(part: PartNumber, by: PartNumber)
  | replaces_itself(part: PartNumber)
  | too_many(part: PartNumber)
  | not_used(part: PartNumber)
  | names_another_day(part: PartNumber, day: Date, group_day: Date)
  | no_such_change
  | is_committed
  | old_stock_short(part: PartNumber, day: Date, missing: Int)
  | short_before_named_day(part: PartNumber, day: Date, missing: Int)
  | plan_out_of_date(part: PartNumber, day: Date)
  | splits_group(Feed)
  | proposal_changed
  | arrives_late(part: PartNumber, late: Int, needed_by: Date)
  | nothing_to_reopen
  | feeds_later_group(Feed)
  | over_quota(limit: Int, what: Text)

fn Refusal.code_and_message(self) -> (Str, Text) {
  match self {
    :day_has_passed(day) => ("day_has_passed", "{day} has passed, so its lists can't change")
    :contains_itself(day, path) => {
      when = if day == timeline.beginning { "" } else { " on {day}" }
      ("contains_itself", "an assembly would contain itself{when}: {path.join(" > ")}")
    }
    :no_list(assembly) => ("no_list", "{assembly} has no parts list, so it can't be built")
    :unusable_number(assembly) =>
      ("unusable_number", "{assembly} looks like a relative path, so its list couldn't be read")
    :used_before_from(part, assembly, from) => (
      "used_before_from",
      "{part} would get its first list from {from}, but {assembly} uses it before then, "
        + "so upload it on that day, or without `from` to have it count for every day",
    )
    :already_replaced(part, by) => ("already_replaced", "{part} is already replaced by {by}")
    :replaces_itself(part) =>
      ("replaces_itself", "{part} can't replace a part that has replaced it")
    :too_many(part) => ("too_many", "the quantity of {part} would be too large")
    :not_used(part) => ("not_used", "no parts list uses {part} today or later")
    :names_another_day(part, day, group_day) =>
      ("splits_group", "{part} can't switch on {day}, since its group also names {group_day}")
    :no_such_change => ("not_found", "it wasn't found")
    :is_committed => ("is_committed", "the change has been committed")
    :old_stock_short(part, day, missing) => (
      "old_stock_short",
      "{part} would run short on {day}, and by {missing} before its committed changeover",
    )
    :short_before_named_day(part, day, missing) => (
      "old_stock_short",
      "{part} would run short on {day}, and by {missing} before its group's `switch_on`",
    )
    :plan_out_of_date(part, day) => (
      "plan_out_of_date",
      "by this plan {part} ran short on {day}, which has passed, so upload a current one",
    )
    :splits_group(Feed { part, day, fed, group_day }) => (
      "splits_group",
      "the replacement of {part} on {day} feeds {fed}, "
        + "whose group would switch before it, on {group_day}",
    )
    :proposal_changed =>
      ("proposal_changed", "the proposal isn't what was reviewed, so review it again")
    :arrives_late(part, late, needed_by) => (
      "arrives_late",
      "{part} is needed by {needed_by}, and {late} would arrive late even if ordered today, "
        + "so send `accept_late` to commit anyway",
    )
    :nothing_to_reopen =>
      ("nothing_to_reopen", "the change has no committed changeover still to come")
    :feeds_later_group(Feed { part, day, fed, group_day }) => (
      "splits_group",
      "the replacement of {part} on {day} feeds {fed}, "
        + "whose group switches on {group_day}, so reopen that group's change first",
    )
    :over_quota(limit, what) => ("over_quota", "there's room for {limit.with_commas()} {what}")
  }
}

// This has the same form as the server library's errors.
pub fn Refusal.response(self) -> Response {
  (code, message) = @code_and_message()
  status: u16 = if self is :no_such_change { 404 } else { 409 }
  http.json(status, json.object().put("error", code).put("message", message).finish())
}
