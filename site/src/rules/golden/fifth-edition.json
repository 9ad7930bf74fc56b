{"stet_version":5,"edition":"fifth","title":"Tides","target":90,"recordings":[{"id":1,"name":"interview.wav","date":"2026-05-01","source":"[0:00] Dr. Éva de Vries: We left[0:02]. It rained , a lot.\n\nTom Baker  0:20\n4:30 was early. [laughs]\nAnn (0:30): So we went.\n00:40 - Ann: Home at last.","names":{"ANN":"DR. ÉVA DE VRIES"}},{"id":2,"name":"log.wav","source":"Ann: 09:50 We lost the boat.\nTom: 10:15 And then?\n00:11:00:12 - 00:11:07:02\n[11:02 → 11:04] Ann: We swam.\n12:00 Far out.","names":{}},{"id":3,"name":"call.vtt","source":"WEBVTT\n\nNOTE checked\n\nintro\n00:03.000 --> 00:06.000 align:start\ntom baker: I <i>sank</i> it.\n\n00:06.000 --> 00:08.000\nJo Park (she/her): I saw him.\nshe said: no.","names":{}},{"id":4,"name":"captions.srt","source":"1\n00:00:01,000 --> 00:00:04,000 Good morning.\n<v Ann>If x < 5 and y > 3 we sail.\n\nNot otherwise.\n\n2\n00:00:05,000 --> 00:00:07,000\n<v.loud Tom>Why not?</v><v Ann>Rocks ahead.","names":{}},{"id":5,"name":"refused.wav","source":"Ann: 09:50 When?\nTom: 4:30 was the first sailing.","names":{}}],"quotes":[[6,{"recording":1,"span":{"start":2,"end":6},"labels":["opening"],"note":"Windy.","strikes":[]}],[8,{"recording":1,"span":{"start":6,"end":9},"labels":[],"note":"","strikes":[]}],[10,{"recording":1,"span":{"start":13,"end":16},"labels":[],"note":"","strikes":[]}],[13,{"recording":2,"span":{"start":4,"end":6},"labels":[],"note":"","strikes":[]}],[15,{"recording":2,"span":{"start":8,"end":10},"labels":[],"note":"","strikes":[]}],[17,{"recording":3,"span":{"start":0,"end":3},"labels":[],"note":"","strikes":[]}],[19,{"recording":3,"span":{"start":6,"end":9},"labels":[],"note":"","strikes":[]}],[21,{"recording":4,"span":{"start":10,"end":12},"labels":[],"note":"","strikes":[]}],[23,{"recording":4,"span":{"start":14,"end":15},"labels":[],"note":"","strikes":[]}],[25,{"recording":4,"span":{"start":17,"end":18},"labels":[],"note":"","strikes":[]}],[27,{"recording":5,"span":{"start":4,"end":6},"labels":[],"note":"","strikes":[]}],[30,{"recording":1,"span":{"start":0,"end":9},"labels":[],"note":"","strikes":[{"start":2,"end":6},{"start":7,"end":8}]}],[31,{"recording":4,"span":{"start":11,"end":15},"labels":[],"note":"","strikes":[{"start":12,"end":13}]}]],"story":[{"id":7,"content":{"clip":6},"accepted":[{"fault":"loose_timing"}]},{"id":9,"content":{"clip":8},"accepted":[{"fault":"reused","other":32}]},{"id":11,"content":{"clip":10},"accepted":[{"fault":{"join":["shortened",null]},"other":9}]},{"id":12,"content":{"narration":"Later."},"accepted":[]},{"id":14,"content":{"clip":13},"accepted":[{"fault":"loose_timing"}]},{"id":16,"content":{"clip":15},"accepted":[{"fault":{"join":["distant",60]},"other":14}]},{"id":18,"content":{"clip":17},"accepted":[]},{"id":20,"content":{"clip":19},"accepted":[{"fault":{"join":["shortened",null]},"other":18},{"fault":{"starts_midsentence":["she",false]},"repeats":0}]},{"id":22,"content":{"clip":21},"accepted":[{"fault":"reused","other":33},{"fault":{"starts_midsentence":["we",false]},"repeats":0}]},{"id":24,"content":{"clip":23},"accepted":[{"fault":{"join":["shortened",null]},"other":22},{"fault":"reused","other":33},{"fault":{"ends_midsentence":["Why",false]},"repeats":0}]},{"id":26,"content":{"clip":25},"accepted":[{"fault":{"join":["shortened",null]},"other":24},{"fault":{"starts_midsentence":["ahead.",false]},"repeats":0}]},{"id":28,"content":{"clip":27},"accepted":[{"fault":{"starts_midsentence":["first",false]},"repeats":0}]},{"id":29,"content":{"sound":{"description":"Gulls","seconds":8}},"accepted":[]},{"id":32,"content":{"clip":30},"accepted":[{"fault":{"out_of_order":0},"other":11},{"fault":{"out_of_order":2},"other":9},{"fault":"reused","other":9},{"fault":{"strike":["shortened",0,null]}},{"fault":{"strike":["shortened",1,null]}}]},{"id":33,"content":{"clip":31},"accepted":[{"fault":{"out_of_order":0},"other":26},{"fault":"reused","other":22},{"fault":"reused","other":24},{"fault":{"starts_midsentence":["sail.",false]},"repeats":0},{"fault":{"ends_midsentence":["Why",false]},"repeats":0},{"fault":{"strike":["shortened",0,null]}},{"fault":{"negation_struck":0}}]}]}