.stage {
  position: relative;
  min-height: 0;
  overflow: hidden;
  border-radius: 14px;
  background: #171314;
}

canvas {
  position: absolute;
  width: 100%;
  height: 100%;
}
