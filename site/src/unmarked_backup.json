{"cases":[
{"dispute":{"id":"D1","account":"A1","customer":"Viewer 1","complaint":"cancelled","amount":200.00,"charge":"C1","charged_on":"2027-01-14","period":{"first":"2027-01-14","last":"2027-02-13"},"opened_on":"2027-02-20","respond_by":"2027-03-10","is_sample":false},"stage":{"contested":{"day":"2027-03-01","advice":{"evidence":{"findings":[{"item":{"check":"still_subscribed","weight":"essential","threshold":1,"wording":""},"is_met":true,"exhibits":[{"day":"2026-11-14","kind":{"signed_up":["","TV"]}}],"has_recent_reminder":false,"ignores_capitals":true},{"item":{"check":"no_request","weight":"important","threshold":1,"wording":""},"is_met":true,"exhibits":[{"day":"2026-11-14","kind":{"signed_up":["","TV"]}}],"has_recent_reminder":false,"ignores_capitals":true},{"item":{"check":"watched","weight":"important","threshold":30,"wording":""},"is_met":true,"exhibits":[{"day":"2027-02-10","kind":{"watched":["Tides",90,"TV"]}}],"has_recent_reminder":false,"ignores_capitals":true},{"item":{"check":"reminded","weight":"helpful","threshold":30,"wording":""},"is_met":false,"exhibits":[],"has_recent_reminder":false,"ignores_capitals":true}],"refunds":[],"strength":"strong","conflicts":[]},"fee":{"amount":15.00,"is_returned_on_win":true},"chance":75,"gain":146.25,"reason":"worth_fee"}}},"confirmed":[]},
{"dispute":{"id":"D2","account":"A2","customer":"Viewer 2","complaint":"cancelled","amount":80.00,"charge":"C2","charged_on":"2027-01-14","period":{"first":"2027-01-14","last":"2027-02-13"},"opened_on":"2027-02-20","respond_by":"2027-03-03","is_sample":false},"stage":{"settled":[{"day":"2027-03-01","advice":{"evidence":{"findings":[{"item":{"check":"still_subscribed","weight":"essential","threshold":1,"wording":""},"is_met":true,"exhibits":[{"day":"2026-11-14","kind":{"signed_up":["","TV"]}}],"has_recent_reminder":false,"ignores_capitals":true},{"item":{"check":"no_request","weight":"important","threshold":1,"wording":""},"is_met":true,"exhibits":[{"day":"2026-11-14","kind":{"signed_up":["","TV"]}}],"has_recent_reminder":false,"ignores_capitals":true},{"item":{"check":"watched","weight":"important","threshold":30,"wording":""},"is_met":true,"exhibits":[{"day":"2027-02-10","kind":{"watched":["Tides",90,"TV"]}}],"has_recent_reminder":false,"ignores_capitals":true},{"item":{"check":"reminded","weight":"helpful","threshold":30,"wording":""},"is_met":false,"exhibits":[],"has_recent_reminder":false,"ignores_capitals":true}],"refunds":[],"strength":"strong","conflicts":[]},"fee":{"amount":15.00,"is_returned_on_win":true},"chance":75,"gain":56.25,"reason":"worth_fee"}},{"day":"2027-03-01","recovered":0.00}]},"confirmed":[]},
{"dispute":{"id":"D3","account":"A3","customer":"Viewer 3","complaint":"cancelled","amount":50.00,"charge":"C3","charged_on":"2027-01-14","period":{"first":"2027-01-14","last":"2027-02-13"},"opened_on":"2027-02-20","respond_by":"2027-03-10","is_sample":false},"stage":"open","confirmed":[]},
{"dispute":{"id":"D4","account":"A4","customer":"Viewer 4","complaint":"cancelled","amount":7.99,"charge":"C4","charged_on":"2027-01-14","period":{"first":"2027-01-14","last":"2027-02-13"},"opened_on":"2027-02-20","respond_by":"2027-03-20","is_sample":false},"stage":"open","confirmed":[]}],
"histories":{
"A1":[{"day":"2026-11-14","kind":{"signed_up":["","TV"]}},{"day":"2027-01-14","kind":{"charged":["C1",200.00,{"first":"2027-01-14","last":"2027-02-13"}]}},{"day":"2027-02-10","kind":{"watched":["Tides",90,"TV"]}}],
"A2":[{"day":"2026-11-14","kind":{"signed_up":["","TV"]}},{"day":"2027-01-14","kind":{"charged":["C2",80.00,{"first":"2027-01-14","last":"2027-02-13"}]}},{"day":"2027-02-10","kind":{"watched":["Tides",90,"TV"]}}],
"A3":[{"day":"2026-11-14","kind":{"signed_up":["","TV"]}},{"day":"2027-01-14","kind":{"charged":["C3",50.00,{"first":"2027-01-14","last":"2027-02-13"}]}},{"day":"2027-02-10","kind":{"watched":["Tides",90,"TV"]}}],
"A4":[{"day":"2026-11-14","kind":{"signed_up":["","TV"]}},{"day":"2027-01-14","kind":{"charged":["C4",7.99,{"first":"2027-01-14","last":"2027-02-13"}]}},{"day":"2027-02-10","kind":{"watched":["Tides",90,"TV"]}}]},
"policy":{"merchant":"","fee":{"amount":15.00,"is_returned_on_win":true},"edited":[]}}
