# Elastic Meeting Agenda

A running order for an all-day meeting, in the terminal. SPEC.md says what it's for.
