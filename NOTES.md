# Notes

## Open questions
- **May a mayor demolish homes that people live in?** That would force a household to move somewhere it doesn't prefer, so it's refused. A mayor who wants the land has to wait until it's empty.
- **Is leaving the city a move?** It's taken as one. Every household also scores "elsewhere", a fixed ordinary town, and leaves only if that beats its present place.
- **When is night?** Midnight UTC. The host may also call an extra night, so that friends can play at one sitting.
- **Can consent to a bridge be taken back?** Yes, by either side, and that closes the bridge.

## Rules that must always hold
1. No job or home is ever given to more people than it holds.
2. A household moves only to a place it scores higher than its present one.
3. The boroughs' populations always add up exactly to the city's.
4. Nobody drives across a border unless both sides have agreed to the bridge.
5. Only I can zone my borough, set its tax or give its consent, and only the host sets how quickly newcomers arrive.
6. Nobody outside my city can see it, and only I get my borough's reports.
7. Every night happens exactly once, even if the server was down or crashed.
