# Household water and mosquito net survey
District ___ Village ___ Household [___]

consent: May I ask you about your household’s water and nets?
  1 Yes
  2 No

## Drinking water
  ask if consent = 1

source: Where do you get most of your drinking water?
  1 Tap in the home or yard
  2 Borehole or public tap
  3 Open well or spring
  4 River, lake or swamp

trip: How long does it take to go there, get water and come back?
  ask if source != 1
  [___] minutes

jerrycans: How many jerrycans did your household use yesterday?
  [__] jerrycans of 20 litres

animals: Do animals drink from the same place?
  ask if source = 3, 4
  1 Yes
  2 No

treat: Do you do anything to make the water safer to drink?
  1 Yes
  2 No
  8 Don’t know

method: What do you usually do?
  ask if treat = 1
  > Do not read the answers aloud.
  1 Boil it
  2 Add WaterGuard or chlorine
  3 Filter it
  6 Other ___

why_not: What is the main reason that you don’t treat it?
  ask if treat = 2
  1 It is safe already
  2 Firewood or chlorine costs too much
  6 Other ___

## Mosquito nets
  ask if consent = 1

children: Did a child under five sleep here last night?
  1 Yes
  2 No

nets: How many mosquito nets does your household have?
  > Ask to see them.
  [__] nets

age: How old is the newest one?
  ask if nets > 0
  [__] months
  allow 0-60
  95 More than five years
  98 Don’t know

origin: Where did you get the newest one?
  ask if nets > 0
  1 Government campaign
  2 Antenatal or immunisation visit
  3 Shop or market

price: How much did you pay for it?
  ask if origin = 3
  [______] shillings

hung: Did anyone sleep under a net last night?
  ask if nets > 0
  1 Yes
  2 No

child_net: Did every child under five sleep under one?
  ask if hung = 1 and children = 1
  1 Yes, all of them
  2 Only some
  3 None

unused: Why was no net used?
  ask if hung = 2
  1 Too hot
  2 Torn or dirty
  3 Nowhere to hang it
  6 Other ___

## Children’s health
  ask if children = 1

fever: Has a child under five had a fever in the last two weeks?
  1 Yes
  2 No

tested: Was the child’s blood tested for malaria?
  ask if fever = 1
  1 Yes
  2 No

visit: May the village health team visit you?
  ask if tested = 2 or nets = 0 or age = 36-60, 95 or (source = 3, 4 and treat != 1)
  1 Yes
  2 No
