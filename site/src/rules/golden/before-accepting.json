{"stet_version":4,"edition":"fourth","title":"","recordings":[{"id":1,"name":"tape 1","source":"[0:00] Ann: I took it. [0:03] It was a long winter. [0:40] I’m sorry. [0:42] Then we left the island. [0:47]","names":{}}],"quotes":[[2,{"recording":1,"span":{"start":0,"end":3},"labels":[],"note":"","strikes":[]}],[4,{"recording":1,"span":{"start":8,"end":10},"labels":[],"note":"","strikes":[]}],[6,{"recording":1,"span":{"start":10,"end":13},"labels":[],"note":"","strikes":[]}]],"story":[{"id":3,"content":{"clip":2}},{"id":5,"content":{"clip":4}},{"id":7,"content":{"clip":6}}]}