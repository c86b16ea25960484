# nestlock

Passes held locks down through nested build scripts, so a child can reenter its parent's lock while
siblings still exclude each other.
