show length=3 fps=1
supply plug watts=1.065
hook left  at=0,2.5,0
hook right at=4,2.5,0
string eaves hooks=left,right sag=0.5 supply=plug bulbs=3 watts=0.765
glow candle color=#c80000
glow flash  color=#0000ff start=1 end=2 priority=1
