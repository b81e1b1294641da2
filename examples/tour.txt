# Try it with --capacity 2. A key that's a number is its own hash.

# Bob looks once, while there's one bucket, and then falls behind.
get bob 7
put ann {1..13} old

# His request is forwarded, and the reply corrects him. The next one goes straight there.
get bob 7
get bob 7
show

# Records survive a restart. A client's beliefs don't.
restart server 3; get bob 3
restart client ann

# Buckets rejoin as they empty, and now Bob believes in too many.
delete ann {8..13}; delete cat {1..4}
get bob 7
