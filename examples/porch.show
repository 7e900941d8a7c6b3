# A porch and two trees, on two supplies. The porch's supply is too small for the finale.
# Places are x,y,z in meters: to the right, up, and toward the street.
show length=16 fps=20 ease=1

supply porch watts=60
supply yard  watts=40

hook eave-1 at=0,2.9,2
hook eave-2 at=2.2,2.9,2
hook eave-3 at=3.8,2.9,2
hook eave-4 at=6,2.9,2
hook peak   at=3,4.5,2
hook rail-1 at=0.1,1.35,2
hook rail-2 at=2.2,1.35,2
hook rail-3 at=3.8,1.35,2
hook rail-4 at=5.9,1.35,2
hook fork   at=8.9,3.1,3

trunk oak   at=8.9,0,2.7  radius=0.3 height=3.2
trunk birch at=-1.4,0,3.4 radius=0.2 height=2.8

string gable      supply=porch bulbs=56 watts=0.3 idle=0.005 hooks=eave-1,peak,eave-4
string rail-left  supply=porch bulbs=20 watts=0.3 idle=0.005 hooks=rail-1,rail-2 sag=0.45
string rail-right supply=porch bulbs=20 watts=0.3 idle=0.005 hooks=rail-3,rail-4 sag=0.45
spiral birch-wrap supply=yard  bulbs=70 watts=0.18 trunk=birch from=0.15 to=2.6 turns=8

# One strand runs along the eaves, across to the oak and down it. `power` says how many sets to buy.
strand main     along=eaves,swag,oak-wrap supply=porch set=50 pitch=0.1 watts=0.3 idle=0.005
string eaves    hooks=eave-1,eave-2,eave-3,eave-4 length=7
string swag     hooks=eave-4,fork sag=0.7
spiral oak-wrap trunk=oak from=3.1 to=0.15 turns=-9

# Higher priorities are dimmed last. The candle's floor keeps the steps lit through the finale.
glow    candle  priority=0 color=warm brightness=40 floor=30
twinkle frost   priority=1 color=ice,white density=18 period=1.2
chase   candy   priority=2 color=red,green on=gable,eaves,rail-left,rail-right end=8 fade=1 spacing=1.6 tail=1.4
chase   trees   priority=2 color=gold,orange on=birch-wrap,swag,oak-wrap end=8 fade=1 speed=5 spacing=7 tail=5
sweep   aurora  priority=3 color=teal,purple start=7 end=12 period=2.5 width=7 toward=1,0.4,0
sweep   finale  priority=4 color=white start=12 end=15.5 period=3.5 width=5 toward=0,1,0

# The house is only a backdrop. Each piece is drawn over the ones before it.
box   color=#1d2233 from=0.1,0,-2 to=5.9,2.9,0
box   color=#3a1a20 from=2.1,0.45,0 to=3,2.4,0.03
box   color=#4a3b24 from=0.3,1.3,0 to=1.3,2.3,0.03
box   color=#4a3b24 from=3.9,1.3,0 to=4.9,2.3,0.03
box   color=#1d2233 from=0.77,1.3,0 to=0.83,2.3,0.04
box   color=#1d2233 from=4.37,1.3,0 to=4.43,2.3,0.04
box   color=#23212b from=0,0,0 to=6,0.45,2
box   color=#282631 from=2.2,0,2 to=3.8,0.3,2.4
box   color=#282631 from=2.2,0,2.4 to=3.8,0.15,2.8
box   color=#303648 from=0.1,1.3,1.9 to=2.2,1.38,2
box   color=#303648 from=3.8,1.3,1.9 to=5.9,1.38,2
box   color=#303648 from=0.03,0.45,1.86 to=0.17,2.9,2
box   color=#303648 from=2.13,0.45,1.86 to=2.27,2.9,2
box   color=#303648 from=3.73,0.45,1.86 to=3.87,2.9,2
box   color=#303648 from=5.83,0.45,1.86 to=5.97,2.9,2
panel color=#2b354f corners=3,4.5,2;6,2.9,2;6,2.9,-2;3,4.5,-2
panel color=#1a1f2f corners=0,2.9,2;3,4.5,2;6,2.9,2
