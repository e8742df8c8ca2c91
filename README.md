# listings

Assembles a programming book's named code fragments into the complete program as it stands after each chapter, with the changes that a reader must type. SPEC.md has the brief.
