rank by highest matches_won
qualify the top 3
