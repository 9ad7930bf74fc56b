{"stet_version":5,"edition":"fourth","title":"","recordings":[{"id":1,"name":"tape 1","source":"1\n0:01 --> 0:04\nAnn: We lost\n2\n0:04 --> 0:09\nthe boat, not the oars, that night.\n3\n0:09 --> 0:11\nTom: Oh dear.\n4\n0:11 --> 0:13\nI see.","names":{}},{"id":2,"name":"tape 2","source":"WEBVTT\n\n0:01 --> 0:03\n<v Jo>Well?\n\n0:03 --> 0:09\n<v Bo>Look: we swam. And we lived. Just so.","names":{"LOOK":"BO"}}],"quotes":[[3,{"recording":1,"span":{"start":14,"end":16},"labels":[],"note":"","strikes":[]}],[6,{"recording":1,"span":{"start":0,"end":13},"labels":[],"note":"","strikes":[{"start":2,"end":3},{"start":5,"end":8}]}],[8,{"recording":2,"span":{"start":6,"end":8},"labels":[],"note":"","strikes":[]}],[11,{"recording":2,"span":{"start":0,"end":6},"labels":[],"note":"","strikes":[{"start":3,"end":4}]}]],"story":[{"id":4,"content":{"clip":3},"accepted":[{"fault":{"starts_midsentence":["I",false]}}]},{"id":5,"content":{"narration":"So"},"accepted":[]},{"id":7,"content":{"clip":6},"accepted":[{"fault":{"out_of_order":7},"other":4},{"fault":{"strike":["shortened",0,null]}},{"fault":{"strike":["shortened",1,null]}},{"fault":{"negation_struck":1}}]},{"id":9,"content":{"clip":8},"accepted":[]},{"id":10,"content":{"narration":"But"},"accepted":[]},{"id":12,"content":{"clip":11},"accepted":[{"fault":{"out_of_order":1},"other":9},{"fault":{"starts_midsentence":["we",true]}},{"fault":{"strike":["shortened",0,null]}}]}]}