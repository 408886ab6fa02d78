// What's said and printed in scenes of more than one subject.

pub const press_3 = "Press 3 if you're not coming today."
pub const usual_keys = "Press 1 if you're up, or 2 to snooze. {press_3}"
pub const lee_moved = "[새벽기도] Lee Soonja 님, Park Jiho 님이 05:20에 모시러 갑니다."

pub const lee_warned = lee_moved
  + " Park Jiho 님께 문자가 전달되지 않았습니다. +12135550103 번호로 전화해 확인해 주세요."

pub const canceled = "You're marked as not coming today, so we've canceled your calls and any ride."

pub const lee_canceled =
  "[새벽기도] Lee Soonja 님, 오늘은 불참으로 처리되어 모닝콜과 차량 배정을 취소했습니다."

pub const to_park = "Dawn prayer update for Park Jiho: Please leave at 05:07"
pub const fetch_grace = "{to_park}, and pick up Grace Choi at Pine Hill at 05:15."
pub const grace_missing = "{fetch_grace} Not confirmed: Grace Choi (+12135550104)."
pub const grace_gone = "{to_park}. You have no passengers. Not coming: Grace Choi."

pub const grace_unconfirmed =
  "2027-03-01: 4 of 5 confirmed\nGrace Choi didn't confirm after 2 calls\n"

pub fn unseated_line(driver: Str, day: Str) -> Text {
  "dawn-caller: with guest_dates, {driver}'s car has more passengers than seats on {day}\n"
}
