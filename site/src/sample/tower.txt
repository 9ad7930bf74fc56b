[02:10] NELL: How many steps is it to the top?

ODILE: Ninety-four. I count them every time, in case somebody has added one. I was twenty-six when my father gave me the key. He said it would only be until his knee got better. [02:29] That was fifty-one years ago.

NELL: And what do you do when you get up here?

[02:36] ODILE: First I listen. You can hear if she's unhappy before you can see it. Then it's two hundred turns on the big handle, Mondays and Fridays. She runs fast in the cold and slow in August, so I keep a stack of old pennies on the pendulum. [02:58] One penny is worth half a second a day.

NELL: Have you ever missed a winding?

[03:06] ODILE: Once, the week my daughter was born. The clock stopped at ten past four, and that's how the whole town knew. People left flowers at the bottom of the tower. [03:20]

[11:42] NELL: The council wants to put in a motor. How did you hear?

ODILE: By letter. Fifty-one years, and they sent it second class. I was furious. I didn't speak to anybody for two days. [11:58] But then I came up here on the Friday, and I had to sit down at step sixty, and I thought, well, Odile, they're not wrong.

[12:10] NELL: Did you ever think of asking your daughter to take it on?

ODILE: She offered, bless her. She'd have to drive forty miles each way, and she's terrified of pigeons. I told her she was being ridiculous. [12:27] I won't allow it.

NELL: What will you do on Monday?

[12:33] ODILE: I expect I'll stand in the square and check it against my watch. A motor can wind a clock, but it can't worry about one. [12:45]
