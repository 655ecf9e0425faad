// Reads and checks the server's replies.
import json
import server/scenarios { Reply }
import ./staff { today_at }

pub fn listed_ids(reply: Reply, list: Str) -> List<Text> {
  List.filled_by(reply.int_at("{list}.size"), i => reply.text_at("{list}.{i}.id"))
}

pub fn expect_lists(reply: Reply, switch_off: [Text], cancel: [Text]) {
  expect listed_ids(reply, "switch_off") == switch_off
  expect listed_ids(reply, "cancel") == cancel
}

pub fn loans_at(reply: Reply, list: Str) -> List<(Text, Int)> {
  List.filled_by(reply.int_at("{list}.size"), i => {
    (reply.text_at("{list}.{i}.room"), reply.int_at("{list}.{i}.wh"))
  })
}

pub fn borrowed_by(granted: Reply) -> List<(Text, Int)> {
  expect granted.status() == 201
  loans_at(granted, "run.borrowed")
}

pub fn is_refused(reply: Reply, reason: Str) -> Bool {
  reply.text_at("answer") == "no" and reply.text_at("reason") == reason
}

pub fn is_offered(advice: Reply, start_at: Str, reason: Str = "already_permitted") -> Bool {
  expected = json.object().put("answer", "later").put("reason", reason).put("start_at", start_at)
  advice.status() == 200 and advice.body == expected.finish()
}

pub fn expect_over_wattage(advice: Reply, switch_off: [Text], start_at: Str) {
  expect advice.text_at("answer") == "switch_off" and advice.text_at("reason") == "over_wattage"
  expect listed_ids(advice, "switch_off") == switch_off
  expect advice.text_at("start_at") == today_at(start_at)
}
