{"cases":[{"dispute":{"id":"D1","account":"A-1","customer":"Viewer 1","complaint":"cancelled","amount":200.00,"charge":"C1","charged_on":"2027-01-14","period":{"first":"2027-01-14","last":"2027-02-13"},"opened_on":"2027-02-20","respond_by":"2027-03-10","is_sample":false},"stage":{"contested":{"day":"2027-03-01","advice":{"evidence":{"findings":[{"item":{"check":"still_subscribed","weight":"essential","threshold":1,"wording":""},"is_met":false,"exhibits":[{"day":"2026-11-14","kind":{"signed_up":["","TV"]}}],"has_recent_reminder":false,"ignores_capitals":true},{"item":{"check":"no_request","weight":"important","threshold":1,"wording":""},"is_met":false,"exhibits":[{"day":"2026-11-14","kind":{"signed_up":["","TV"]}}],"has_recent_reminder":false,"ignores_capitals":true},{"item":{"check":"watched","weight":"important","threshold":30,"wording":""},"is_met":true,"exhibits":[{"day":"2027-02-10","kind":{"watched":["Tides",90,"TV"]}}],"has_recent_reminder":false,"ignores_capitals":true},{"item":{"check":"reminded","weight":"helpful","threshold":30,"wording":""},"is_met":false,"exhibits":[],"has_recent_reminder":false,"ignores_capitals":true}],"refunds":[],"cancelled_since":"2027-01-10","strength":"lacking","conflicts":[]},"fee":{"amount":15.00,"is_returned_on_win":true},"chance":5,"gain":-4.25,"reason":"charged_after_cancelling","part_chance":0}}},"confirmed":[],"mark":{"sent":"2027-03-01"}}],"histories":{"A-1":[{"day":"2026-11-14","kind":{"signed_up":["","TV"]}},{"day":"2027-01-02","kind":{"cancelled":"2027-01-10"}},{"day":"2027-01-14","kind":{"charged":["C1",200.00,{"first":"2027-01-14","last":"2027-02-13"}]}},{"day":"2027-02-10","kind":{"watched":["Tides",90,"TV"]}}]},"policy":{"merchant":"","fee":{"amount":15.00,"is_returned_on_win":true},"edited":[]}}