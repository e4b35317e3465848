# dda

An emulator for a digital differential analyzer: a drafting computer that draws arcs and spirals without ever multiplying. SPEC.md has the brief.
