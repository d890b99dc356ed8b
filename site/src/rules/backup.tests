import ./checklist
import ./fixtures { contested, march_dispute, signed_up }

test "a backup reads back, unless it has one reference twice" {
  var backup = Backup { cases: [contested()], histories: Map(), policy: Policy {} }
  backup.histories["A-1"] = [signed_up("01-10")]
  backup.policy.edited[:duplicate] = checklist.standard(:unauthorized)
  expect read(json.encode(backup)) == backup
  backup.cases.push(Case(march_dispute(amount: 5)))
  expect read(json.encode(backup)) is none
}
