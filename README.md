# Chat with personal filters

A game chat broker that masks each message to suit each reader. SPEC.md describes it.
