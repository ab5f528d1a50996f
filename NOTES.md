# Notes

## Open questions about the spec
- **Which bytes does the replay limit count,** those on the card or those of the text? It bounds both, so it holds on either reading.
- **What does a cut do to the card?** We assume a card whose bytes can be rewritten one by one, like an EEPROM. A write that's cut may leave anything in the bytes that it was given, and changes no others. Flash that must be erased in blocks would need another layout.
- **May an entry appear if its append was cut?** Yes, but only whole. The power can go between the last byte and the acknowledgement, and no format can rule that out.
- **What happens when the card fills up?** The entry is refused. Old entries are never dropped to make room.

## Rules that must always hold
1. An entry that was acknowledged reads back exactly, and in order, wherever the power is cut.
2. A half-written entry never appears.
3. Recovery never replays more than the chosen number of bytes.
4. A cut costs nothing that was learned: later entries take the same bytes as if the power had stayed on.
5. Each entry is sealed with the shortest ending that the range coder allows.
6. An entry that's refused leaves the card and the model as they were.
