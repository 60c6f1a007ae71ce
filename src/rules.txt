Catch the most fish in a season of 7 rounds.

Each square has a height from 0 to 7, and is under water if that's below the
river's level. Flooded squares that share a side form a pool. On the map,
1A*12~ is a square of height 1 under water (~), with dolphin A and 12 fish.
& marks several dolphins. When you swim, dots mark water that's out of reach.

In each round:
1. Fish arrive. Most come to the hollows, when the river is about to fall.
2. Draft one card each, starting with whoever has caught least.
     "swim 10" lets you swim up to 10 steps.
     "river 2" lets you swim 3, and move the river up or down by up to 2.
3. Swim, in the same order, through water only and never diagonally.
4. Holders of river cards have their say, in secret. The says are added to
   the season's level for the round: 3, 6, 4, 7, 3, 6 and then 2. The river
   never goes below 1 or above 7.
5. The river moves, and the pools are worked out afresh.
6. The dolphins in each pool share its fish equally, and any remainder stays.
   Fish on a dry square wait in a puddle for the water to return.

If your square dries out, you're stranded. You catch nothing in that round,
and in place of your next swim you're carried to the nearest river square.

You have two minutes for each turn. If you run out of time, you take the first
card, stay where you are or say 0. If you leave, the computer plays your
dolphin until you rejoin. But a season ends as soon as every person in it has
left.

If you're cut off, you have two minutes to rejoin before you count as having
left. The others wait for your turns, but the clock keeps running.

To play alone or fill a seat, type add NAME between seasons for a computer
dolphin, and remove NAME to send it away. It moves at once, by the same rules
as you, and sees only what every player can. In each round it tries to catch
more than its best rival, without being stranded.
