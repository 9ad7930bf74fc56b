[04:02] PIA: I don't own a timer. The first loaves go in when it strikes five, and they come out on the half. In August the bread is a little darker, and nobody has ever complained.

[04:17] NELL: Have you told Odile that?

PIA: Oh, she knows. She buys a loaf, looks at the crust, and goes up to add a penny.
