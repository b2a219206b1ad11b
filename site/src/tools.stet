// What the pointer can do.

pub table Tool | label: Str | hint: Str {
  hand         | "Carry"    | "Drag the jar to carry it around the room, or tap it to shake down the dew."
  lid          | "Lid"      | "Pull the lid down where you want rain, or push it up where you don't."
  glass        | "Glass"    | "Draw a new vessel in one stroke, or choose one:"
  soil         | "Soil"     | "Hold inside the jar to pour soil."
  gravel       | "Gravel"   | "Hold inside the jar to pour gravel, which drains."
  stone        | "Stone"    | "Press inside the jar to drop a stone, which sheds rain and casts shade."
  dig          | "Dig"      | "Drag through the ground to dig it out. A hollow in wet soil becomes a pond."
  sow          | "Sow"      | "Hold inside the jar to sow spores. Each comes up only where it suits."
}
