# The master copy. "*" marks the right option, and "!" an option that must stay put.
title: General Science, Paper 1

question: Which planet is closest to the Sun?
* Mercury
- Venus
- Earth
- Mars

question: Which of these is a mammal?
- Shark
- Penguin
* Dolphin
-! None of the above

passage: Tides are caused mainly by the Moon's gravity. Most coasts have two high tides a day.
| When the Sun and the Moon line up, the tides are larger, and are called spring tides.

question: What is the main cause of tides?
- The wind
* The Moon's gravity
- The Sun's heat
- Ocean currents

question: How many high tides do most coasts have in a day?
-! One
*! Two
-! Three
-! Four

question: When do spring tides happen?
- Only in spring
- After storms
- At every half moon
* When the Sun and the Moon line up
end

question: Which gas do plants take in to make sugar?
- Oxygen
- Nitrogen
* Carbon dioxide
- Hydrogen

question: Which of these conducts electricity?
- Copper
- Graphite
- Salt water
*! All of the above

question: Sound can travel through a vacuum.
-! True
*! False

passage: Ana put one ice cube in a metal cup and another in a foam cup.
| The cube in the metal cup melted first.

question: What did Ana change between the two cups?
* The material
- The amount of ice
- The room
- The time of day

question: What does her result suggest?
- Foam makes cold
* Metal conducts heat better than foam
- Metal makes heat
- Ice is colder in foam
end

question: What is the unit of force?
- The joule
- The watt
- The pascal
* The newton

question: Which organ pumps blood?
- The liver
- The lung
* The heart
- The kidney
