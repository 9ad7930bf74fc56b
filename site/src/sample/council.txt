[00:35] NELL: Whose idea was the motor?

DENNIS: Mine, I'm afraid. I am the most unpopular engineer in the county. Somebody left a cuckoo clock on my desk.

[00:47] NELL: Why now?

DENNIS: The insurers came and looked at the stairs. There's no handrail for the last thirty steps, and Mrs. Marsh is seventy-seven. [00:59] We'd keep her on forever if we could make the climb safe, but the tower is listed and we can't put a single screw in it.

[01:11] NELL: Will anybody notice the difference?

DENNIS: It'll be right to the second, all year round. So yes, I think they'll notice. I think they'll hate it. [01:23]
