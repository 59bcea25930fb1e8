[This is a made-up example. Do not send it.]

Grounds of appeal
-----------------

Claimant: Rosa Whitlock

Reference: ESP-2041-77

Date of decision: 28 December 2026

I appeal against the decision on my claim for Everyday Support Payment.

What I ask for
--------------

Daily living: the decision gave me 6 points, which means no award. On grounds 1, 2, 3, 4 and 5, with the other findings unchanged, I should have 18 points, which means the higher rate. The 10 points for the lower rate are reached by ground 4 alone. The 16 points for the higher rate are reached by grounds 1, 2, 3 and 4 together.

Getting around: the decision gave me 4 points, which means no award. On grounds 6 and 7, with the other findings unchanged, I should have 10 points, which means the lower rate. The 8 points for the lower rate are reached by grounds 6 and 7 together. In the alternative, changing only what the documents support, I should have 8 points, which means the lower rate.

Ground 1: Cooking
-----------------

The decision found (b) “Needs an aid to cook a simple meal”, for 2 points. It should have found (d) “Needs someone’s help to cook a simple meal”, for 5 points.

On my 5 bad days a week, I need someone’s help to cook a simple meal. On my 2 good days a week, I need an aid to cook a simple meal. Description (d) counts because it is true on most days.

    “I can’t hold a knife or lift a pan, so Nina chops and drains everything.”
    (My own words)

    “Grip is much reduced in both hands. She needs help with kitchen tasks on most days.”
    (E1, Rheumatology clinic letter, page 2)

Ground 2: Eating and drinking
-----------------------------

The decision found (a) “Can eat and drink unaided”, for 0 points. It should have found (b) “Needs adapted cutlery or cups”, for 2 points.

On my 5 bad days a week, I need adapted cutlery or cups. On my 2 good days a week, I can eat and drink unaided. Description (b) counts because it is true on most days.

    “I use the forks with fat handles, or I drop my food.”
    (My own words)

[No supporting evidence. This ground rests on my own account alone.]

Ground 3: Washing
-----------------

The decision found (b) “Needs a seat, a rail or another aid to wash”, for 2 points. It should have found (d) “Needs someone’s help to wash or to get in and out”, for 4 points.

On my 3 bad days a week, I need someone’s help to wash or to get in and out. On a bad day I would risk harm if I tried alone. On my 4 good days a week, I need a seat, a rail or another aid to wash. Description (d) counts because of that risk.

    “My knees give way. I fell getting out of the bath in July.”
    (My own words)

    “During a flare she is at high risk of falling, and must not get out of the bath alone.”
    (E2, Home visit report, page 4)

Ground 4: Dressing
------------------

The decision found (a) “Can dress and undress unaided”, for 0 points. It should have found (d) “Needs someone’s help with some clothes”, for 4 points.

On my 5 bad days a week, I need someone’s help with some clothes. On my 2 good days a week, I need an aid to dress. Description (d) counts because it is true on most days.

[No supporting evidence. This ground rests on my own account alone.]

Ground 5: Taking medicines
--------------------------

The decision found (b) “Needs a pill organiser or an alarm”, for 1 point. It should have found (c) “Needs prompting to take medicines”, for 2 points.

On my 4 bad days a week, I need prompting to take medicines. On my 3 good days a week, I need a pill organiser or an alarm. Description (c) counts because it is true on most days.

[No supporting evidence. This ground rests on my own account alone.]

Ground 6: Walking
-----------------

The decision found (b) “Can walk 200 metres at most”, for 3 points. It should have found (c) “Can walk 50 metres at most”, for 6 points.

On my 5 bad days a week, I can walk 50 metres at most. On my 2 good days a week, I can walk 200 metres at most. Description (c) counts because it is true on most days.

    “I get as far as the postbox, four doors down, and have to stop.”
    (My own words)

    “Pain limits her walking to about 40 metres.”
    (E1, Rheumatology clinic letter, page 1)

Ground 7: Using stairs
----------------------

The decision found (b) “Needs a rail or a stick on stairs”, for 1 point. It should have found (d) “Needs someone’s help on stairs”, for 4 points.

On my 4 bad days a week, I need someone’s help on stairs. On my 3 good days a week, I need a rail or a stick on stairs. Description (d) counts because it is true on most days.

[No supporting evidence for (d). That rests on my own account alone.]

If that is not accepted, it should at least have found (c) “Needs to rest partway up a flight of stairs”, for 2 points.

    “Usually manages the stairs with the rail, resting halfway.”
    (E2, Home visit report, page 2)

Evidence relied on
------------------

E1: Rheumatology clinic letter, Dr Anand, 14 September 2026. Cited in grounds 1 and 6.

E2: Home visit report, J. Okoro, occupational therapist, 3 August 2026. Cited in grounds 3 and 7.

Signed: ____________________    Date: ____________
