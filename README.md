# Narrow Channel Whistle Agreements

A UDP server that tracks vessels' overtaking agreements. SPEC.md says what it's for.
