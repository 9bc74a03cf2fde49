rank by highest matches_won among tied
then by lowest games_lost among tied
