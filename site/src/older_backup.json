{"cases":[
{"dispute":{"id":"D1","account":"A-1","customer":"Cy Fenn","complaint":"cancelled","amount":200.00,"charge":"C1","charged_on":"2027-01-14","period":{"first":"2027-01-14","last":"2027-02-13"},"opened_on":"2027-02-20","respond_by":"2027-03-10","is_sample":false},"stage":"open","confirmed":[]},
{"dispute":{"id":"D2","account":"A-2","customer":"Cy Fenn","complaint":"cancelled","amount":200.00,"charge":"C1","charged_on":"2027-01-14","period":{"first":"2027-01-14","last":"2027-02-13"},"opened_on":"2027-02-20","respond_by":"2027-03-10","is_sample":false},"stage":{"contested":{"day":"2027-02-27","advice":{"evidence":{"findings":[{"item":{"check":"still_subscribed","weight":"essential","threshold":1,"wording":""},"is_met":true,"exhibits":[{"day":"2026-11-14","kind":{"signed_up":["","TV"]}}]},{"item":{"check":"no_request","weight":"important","threshold":1,"wording":""},"is_met":true,"exhibits":[{"day":"2026-11-14","kind":{"signed_up":["","TV"]}}]},{"item":{"check":"watched","weight":"important","threshold":30,"wording":""},"is_met":true,"exhibits":[{"day":"2027-02-10","kind":{"watched":["Tides",90,"TV"]}}]},{"item":{"check":"reminded","weight":"helpful","threshold":30,"wording":""},"is_met":false,"exhibits":[]}],"refunds":[],"strength":"strong","conflicts":[]},"fee":{"amount":15.00,"is_returned_on_win":true},"chance":75,"gain":146.25,"reason":"worth_fee"}}},"confirmed":[]},
{"dispute":{"id":"D3","account":"A-3","customer":"Cy Fenn","complaint":"duplicate","amount":200.00,"charge":"C1","charged_on":"2027-01-14","period":{"first":"2027-01-14","last":"2027-02-13"},"opened_on":"2027-02-20","respond_by":"2027-03-10","is_sample":false},"stage":{"contested":{"day":"2027-02-27","advice":{"evidence":{"findings":[{"item":{"check":"only_charge","weight":"essential","threshold":1,"wording":""},"is_met":true,"exhibits":[{"day":"2027-01-14","kind":{"charged":["C1",200.00,{"first":"2027-01-14","last":"2027-02-13"}]}}]},{"item":{"check":"paid_before","weight":"helpful","threshold":2,"wording":""},"is_met":true,"exhibits":[{"day":"2026-11-14","kind":{"charged":["B0",200.00,{"first":"2026-11-14","last":"2026-12-13"}]}},{"day":"2026-12-14","kind":{"charged":["C0",200.00,{"first":"2026-12-14","last":"2027-01-13"}]}},{"day":"2026-12-14","kind":{"charged":["c0",200.00,{"first":"2026-12-14","last":"2027-01-13"}]}}]},{"item":{"check":"watched","weight":"helpful","threshold":30,"wording":""},"is_met":true,"exhibits":[{"day":"2027-02-10","kind":{"watched":["Tides",90,"TV"]}}]}],"refunds":[],"strength":"strong","conflicts":[]},"fee":{"amount":15.00,"is_returned_on_win":true},"chance":75,"gain":146.25,"reason":"worth_fee"}}},"confirmed":[]},
{"dispute":{"id":"D4","account":"A-4","customer":"Cy Fenn","complaint":"unauthorized","amount":200.00,"charge":"C1","charged_on":"2027-01-14","period":{"first":"2027-01-14","last":"2027-02-13"},"opened_on":"2027-02-20","respond_by":"2027-03-10","is_sample":false},"stage":{"contested":{"day":"2027-02-27","advice":{"evidence":{"findings":[{"item":{"check":"by_hand","weight":"helpful","threshold":1,"wording":"The name on the card matches the account"},"is_met":true,"exhibits":[]}],"refunds":[],"strength":"strong","conflicts":[]},"fee":{"amount":15.00,"is_returned_on_win":true},"chance":75,"gain":146.25,"reason":"worth_fee"}}},"confirmed":["The name on the card matches the account"]},
{"dispute":{"id":"D5","account":"A-5","customer":"Cy Fenn","complaint":"refund_missing","amount":90.00,"charge":"C1","charged_on":"2027-01-14","period":{"first":"2027-01-14","last":"2027-02-13"},"opened_on":"2027-02-20","respond_by":"2027-03-10","is_sample":false},"stage":{"contested":{"day":"2027-02-27","advice":{"evidence":{"findings":[{"item":{"check":"refunded","weight":"essential","threshold":1,"wording":""},"is_met":true,"exhibits":[{"day":"2027-01-20","kind":{"refunded":["C1",110.00]}}]}],"refunds":[{"day":"2027-01-20","kind":{"refunded":["C1",110.00]}}],"strength":"strong","conflicts":[]},"fee":{"amount":15.00,"is_returned_on_win":true},"chance":75,"gain":63.75,"reason":"worth_fee"}}},"confirmed":[]},
{"dispute":{"id":"D6","account":"A-6","customer":"Cy Fenn","complaint":"surprise_renewal","amount":200.00,"charge":"C1","charged_on":"2027-01-14","period":{"first":"2027-01-14","last":"2027-02-13"},"opened_on":"2027-02-20","respond_by":"2027-03-10","is_sample":false},"stage":{"contested":{"day":"2027-02-27","advice":{"evidence":{"findings":[{"item":{"check":"reminded","weight":"essential","threshold":30,"wording":""},"is_met":true,"exhibits":[{"day":"2027-01-04","kind":"reminded"}]},{"item":{"check":"no_request","weight":"important","threshold":1,"wording":""},"is_met":true,"exhibits":[{"day":"2026-11-14","kind":{"signed_up":["","TV"]}}]},{"item":{"check":"watched","weight":"important","threshold":30,"wording":""},"is_met":true,"exhibits":[{"day":"2027-02-10","kind":{"watched":["Tides",90,"TV"]}}]},{"item":{"check":"paid_before","weight":"helpful","threshold":2,"wording":""},"is_met":false,"exhibits":[{"day":"2027-01-07","kind":{"charged":["C0",200.00,{"first":"2027-01-07","last":"2027-01-13"}]}}]}],"refunds":[],"strength":"strong","conflicts":[]},"fee":{"amount":15.00,"is_returned_on_win":true},"chance":75,"gain":146.25,"reason":"worth_fee"}}},"confirmed":[]},
{"dispute":{"id":"D7","account":"A-7","customer":"Cy Fenn","complaint":"surprise_renewal","amount":200.00,"charge":"C1","charged_on":"2027-01-14","period":{"first":"2027-01-14","last":"2027-02-13"},"opened_on":"2027-02-20","respond_by":"2027-03-10","is_sample":false},"stage":{"contested":{"day":"2027-02-27","advice":{"evidence":{"findings":[{"item":{"check":"reminded","weight":"essential","threshold":30,"wording":""},"is_met":true,"exhibits":[{"day":"2027-01-07","kind":"reminded"}]},{"item":{"check":"no_request","weight":"important","threshold":1,"wording":""},"is_met":true,"exhibits":[{"day":"2026-11-14","kind":{"signed_up":["","TV"]}}]},{"item":{"check":"watched","weight":"important","threshold":30,"wording":""},"is_met":true,"exhibits":[{"day":"2027-02-10","kind":{"watched":["Tides",90,"TV"]}}]},{"item":{"check":"paid_before","weight":"helpful","threshold":2,"wording":""},"is_met":true,"exhibits":[{"day":"2026-11-14","kind":{"charged":["B0",200.00,{"first":"2026-11-14","last":"2026-12-13"}]}},{"day":"2026-12-14","kind":{"charged":["C0",200.00,{"first":"2026-12-14","last":"2027-01-13"}]}}]}],"refunds":[],"strength":"strong","conflicts":[]},"fee":{"amount":15.00,"is_returned_on_win":true},"chance":75,"gain":146.25,"reason":"worth_fee"}}},"confirmed":[]}],
"histories":{
"A-1":[{"day":"2026-11-14","kind":{"signed_up":["","TV"]}},{"day":"2027-01-14","kind":{"charged":["C1",200.00,{"first":"2027-01-14","last":"2027-02-13"}]}},{"day":"2027-02-10","kind":{"watched":["Tides",90,"TV"]}}],
"a-1":[{"day":"2027-01-02","kind":{"cancelled":"2027-01-10"}}],
"A-2":[{"day":"2026-11-14","kind":{"signed_up":["","TV"]}},{"day":"2027-01-14","kind":{"charged":["C1",200.00,{"first":"2027-01-14","last":"2027-02-13"}]}},{"day":"2027-02-10","kind":{"watched":["Tides",90,"TV"]}}],
"a-2":[{"day":"2027-01-02","kind":{"cancelled":"2027-01-10"}}],
"A-3":[{"day":"2026-11-14","kind":{"signed_up":["","TV"]}},{"day":"2026-11-14","kind":{"charged":["B0",200.00,{"first":"2026-11-14","last":"2026-12-13"}]}},{"day":"2026-12-14","kind":{"charged":["C0",200.00,{"first":"2026-12-14","last":"2027-01-13"}]}},{"day":"2026-12-14","kind":{"charged":["c0",200.00,{"first":"2026-12-14","last":"2027-01-13"}]}},{"day":"2027-01-14","kind":{"charged":["C1",200.00,{"first":"2027-01-14","last":"2027-02-13"}]}},{"day":"2027-02-10","kind":{"watched":["Tides",90,"TV"]}}],
"A-5":[{"day":"2026-11-14","kind":{"signed_up":["","TV"]}},{"day":"2027-01-14","kind":{"charged":["C1",200.00,{"first":"2027-01-14","last":"2027-02-13"}]}},{"day":"2027-01-20","kind":{"refunded":["C1",110.00]}},{"day":"2027-02-10","kind":{"watched":["Tides",90,"TV"]}}],
"A-6":[{"day":"2026-11-14","kind":{"signed_up":["","TV"]}},{"day":"2027-01-04","kind":"reminded"},{"day":"2027-01-07","kind":{"charged":["C0",200.00,{"first":"2027-01-07","last":"2027-01-13"}]}},{"day":"2027-01-14","kind":{"charged":["C1",200.00,{"first":"2027-01-14","last":"2027-02-13"}]}},{"day":"2027-02-10","kind":{"watched":["Tides",90,"TV"]}}],
"A-7":[{"day":"2026-11-14","kind":{"signed_up":["","TV"]}},{"day":"2026-11-14","kind":{"charged":["B0",200.00,{"first":"2026-11-14","last":"2026-12-13"}]}},{"day":"2026-12-14","kind":{"charged":["C0",200.00,{"first":"2026-12-14","last":"2027-01-13"}]}},{"day":"2027-01-07","kind":"reminded"},{"day":"2027-01-14","kind":{"charged":["C1",200.00,{"first":"2027-01-14","last":"2027-02-13"}]}},{"day":"2027-02-10","kind":{"watched":["Tides",90,"TV"]}}]},
"policy":{"merchant":"","fee":{"amount":15.00,"is_returned_on_win":true},"edited":[["unauthorized",[{"check":"by_hand","weight":"helpful","threshold":1,"wording":"The name on the card matches the account"}]]]}}
