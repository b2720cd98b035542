# Notes

## Open questions
- **Is a link into another night's folder a contradiction?** Projects borrow darks and flats from
  other nights, and lights from other targets. Taken literally, the spec would set all of those
  aside. For now such a loan is allowed, if the frame also really lives in a folder that doesn't
  contradict its name.
- **When did a change happen, if the log gives only its date?** For now it may have been at any time
  that day, so no frame of that day is paired as a flat or with one. A time in the log settles it.
- **Should gain, binning or the camera count?** The spec names only exposure, temperature, filter
  and date, so the others are ignored. Survey each camera's folders by themselves.
- **Is a copy the same frame?** The spec speaks of links, so a copy counts as another frame.

## Rules that must always hold
1. A frame adds its exposure only once, however many paths lead to it.
2. My flats are never matched across a logged change to the equipment.
3. A file whose name contradicts its folder is never used, and I'm shown both readings.
4. Every set that's chosen is within my tolerances, and I'm never told that one is missing when I
   have one that suits.
5. An hour is called usable only if it has both darks and flats.
6. If I shoot a missing set, I gain the hours that it promised, and the best one is listed first.
7. The survey changes nothing in my folders, and tells me what it couldn't read.
