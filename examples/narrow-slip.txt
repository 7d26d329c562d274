# A narrow slip, with its short end on the dock. Three rooms compete for the water.
title: Slip 14
shape: 2 by 1
dock: west
water: east

room: Porch, 5, outdoor, entrance
room: Living room, large
room: Galley, 10
room: Passage, small
room: Swim deck, 8, outdoor
room: Bedroom, medium, private
room: Studio, 9, private
room: Shower room, 4, private

must: Bedroom faces water
must: Swim deck faces water
wish: Galley adjoins Swim deck
wish: Galley adjoins Porch
wish: Living room faces water
wish: Living room adjoins Galley
wish: Studio faces dock
wish: Studio avoids Galley
wish: Shower room adjoins Bedroom
wish: Shower room adjoins Swim deck
