/* Each ship is loaded in its own weather, which sets the colors of the picture. */
.morning {
  --zenith: #5ea4d0; --horizon: #f8e9cb; --haze: #fffaf0; --hills: #6f97a8; --sea: #2b8ca3;
  --sun: #fffbe6; --sun-position: 260px -270px; --cloud: #ffffffb8; --paint: #2f6f58;
}

.noon {
  --zenith: #2f7fd1; --horizon: #cdeaf6; --haze: #ffffff; --hills: #5d9496; --sea: #1583b0;
  --sun: #ffffff; --sun-position: 60px -395px; --cloud: #ffffffe0; --paint: #2b3d52;
}

.sunset {
  --zenith: #4b4583; --horizon: #fb9f68; --haze: #ffd0b0; --hills: #7c4f6e; --sea: #4e5a8e;
  --sun: #ffe7b0; --sun-position: 310px -85px; --cloud: #ffb9a088; --paint: #2d6c78;
}

.gale {
  --zenith: #44566a; --horizon: #b4c2c4; --haze: #d5dcdc; --hills: #566b75; --sea: #38696f;
  --sun: #ffffff30; --sun-position: 230px -330px; --cloud: #35445599; --paint: #4d6f9c;
}

.dawn {
  --zenith: #6f83bb; --horizon: #f8cdc8; --haze: #fdeae6; --hills: #8c86ab; --sea: #55819f;
  --sun: #fff3dc; --sun-position: -290px -120px; --cloud: #ffe9e6a0; --paint: #56636f;
  --stars: 0.25;
}

.night {
  --zenith: #0a1230; --horizon: #35507d; --haze: #8294b8; --hills: #1b2a4a; --sea: #1b4468;
  --sun: #e9efff; --sun-position: 300px -340px; --cloud: #7287b430; --paint: #5b4a80;
  --stars: 0.9; --window: #ffd98a; --steel: #7c8ea8; --lettering: #dfe7f7;
}

.mist {
  --zenith: #8fa9ad; --horizon: #eef0e2; --haze: #f7f7ee; --hills: #8aa39b; --sea: #4f8b88;
  --sun: #fffdf0a0; --sun-position: 180px -300px; --cloud: #ffffff80; --paint: #7a5a34;
}
