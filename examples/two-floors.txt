# A short slip, so the bedrooms go upstairs. The plumbing is stacked.
title: Slip 9
shape: 2 by 3
dock: south
water: north, west

room: Hall, 10, entrance
room: Living room, 26
room: Kitchen, 13
room: Deck, medium, outdoor
room: Utility, 4, private

room: Landing, 10, upstairs
room: Main bedroom, 16, private, upstairs
room: Kids' room, 11, private, upstairs
room: Bathroom, small, private, upstairs
room: Roof deck, 16, outdoor, upstairs

stairs: Hall, Landing

must: Kitchen adjoins Deck
must: Living room faces water
must: Main bedroom faces water
must: Bathroom overlies Kitchen
wish: Main bedroom avoids Utility
wish: Main bedroom adjoins Roof deck
wish: Roof deck faces water
wish: Living room adjoins Kitchen
