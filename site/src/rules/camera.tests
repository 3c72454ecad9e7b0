import ./fixtures { eastward, place, plain_camera }

test "a frame takes in its edges and nothing past them" {
  expect plain_camera.frames(eastward, place(550, 575, 0))
  expect plain_camera.frames(eastward, place(450, 425, 0))
  expect not plain_camera.frames(eastward, place(551, 500, 0))
  expect not plain_camera.frames(eastward, place(500, 424, 0))
}

test "the frame turns with the direction of flight" {
  southward = Photo { ..eastward, heading: :north_south }
  expect plain_camera.frames(southward, place(575, 550, 0))
  expect not plain_camera.frames(southward, place(550, 551, 0))
}

test "halfway up to the camera, the frame is half as large" {
  expect plain_camera.frames(eastward, place(525, 537, 50))
  expect not plain_camera.frames(eastward, place(526, 500, 50))
  expect not plain_camera.frames(eastward, place(500, 538, 50))
}

test "nothing level with the camera or above it is in the frame" {
  expect not plain_camera.frames(eastward, place(500, 500, each(100, 101, 300)))
}

expect plain_camera.centimeters_per_pixel(1000) == 3.0
