matches are to 3 games of 11 points, win by 2

# Two match points for a win, one for a loss, and none for a retirement.
let match_points = 2 * matches_won + matches_lost - retirements
let game_ratio = games_won / games_lost
let point_ratio = points_won / points_lost

rank by highest match_points among tied
then by highest game_ratio among tied
then by highest point_ratio among tied

on retirement: play out to 3 games of 11 points, win by 2

# A player who leaves without finishing at least half of their matches is struck out.
on withdrawal when 2 * retirements > matches_played: strike out
on withdrawal: walkovers
