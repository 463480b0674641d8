# Eligibility Step by Step

Checks eligibility rules against an invented household, on a full-screen terminal.
