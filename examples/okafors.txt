# Notes from a first meeting.
title: The Okafors' floating home
shape: 3 by 2
dock: south
water: north, east

room: Hall, 8, entrance
room: Living room, 26
room: Kitchen, medium
room: Deck, 14, outdoor
room: Main bedroom, 16, private
room: Guest room, 10, private
room: Bathroom, small, private
room: Laundry, tiny, private

must: Kitchen adjoins Deck
must: Main bedroom faces water
must: Deck faces water
wish: Living room adjoins Kitchen
wish: Living room adjoins Deck
wish: Living room faces water
wish: Bathroom adjoins Main bedroom
wish: Bathroom adjoins Hall
wish: Main bedroom avoids Kitchen
wish: Main bedroom avoids Laundry
wish: Kitchen faces dock
wish: Guest room faces water
