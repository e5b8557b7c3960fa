# Terms for The Salt Lantern. Each is shown as its first wording.
Marit
beautiful | beautifully written | gorgeous
Unputdownable | couldn't put it down | didn't want it to end
dull | boring | tedious | not funny
a waste of time
