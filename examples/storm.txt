# Five hosts go through a bad week, and then have a quiet one.
hosts attic barn cellar depot eyrie
link attic barn
link barn cellar
link cellar depot
link depot attic
link depot eyrie
records 4
seed 1986

at 1h every 4h call attic barn
at 2h every 4h call barn cellar
at 3h every 4h call cellar depot
at 1h every 6h call depot attic
at 2h every 12h call eyrie depot

at 0s every 3h until 7d write attic Weather report
at 1h every 5h until 7d write cellar Chess move
at 2d every 1d until 7d write eyrie Anyone out there?

at 0s randomly lose 15%
at 0s randomly delay 15% up to 2d
at 0s randomly repeat 20% up to 5d
at 0s randomly drop 3%
at 0s randomly crash 2% up to 6h
at 1d cut depot eyrie for 3d
at 7d calm
end 14d
