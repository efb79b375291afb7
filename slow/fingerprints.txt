parish 1 37 e62320c35800
parish 38 74 d3d281f24059
parish 75 111 b506a2aab847
parish 112 148 4fe930dbfd3a
parish 149 185 cff82086c1bb
parish 186 222 d4461ddf2cf7
parish 223 259 3381244a46e8
parish 260 296 cf9d81595855
parish 297 333 8a6268d32e17
parish 334 370 6a114fa3ba2d
parish 371 407 5c39c57785b3
parish 408 444 6a61f47cb7ea
parish 445 481 70dc669cf93d
parish 482 518 8ca229547711
parish 519 555 7fecfd45c35e
parish 556 592 39695aa6db5c
parish 593 629 6d78e622e9f2
parish 630 666 f0af01c5baef
parish 667 703 6a1eb75dddc3
parish 704 740 4357e36a0b61
parish 741 777 c6a8683ed290
parish 778 814 71293442a53d
parish 815 851 5bf97c33bedf
parish 852 888 a8660c1134ea
parish 889 925 338651dbf5eb
parish 926 962 3a3aef62fbca
parish 963 999 eb2ff408b0c1
town 1 37 3fc5e871cdde
town 38 74 63427f5c55e7
town 75 111 7d440e2e527e
town 112 148 da2fb058baa1
town 149 185 6e2fe1df6132
town 186 222 287022696310
town 223 259 c8775597f6b0
town 260 296 0bc5f860bd57
town 297 333 e01e8dc6e2e3
town 334 370 2a1ffca7dcfc
town 371 407 234cb4109275
town 408 444 9c67f3627169
town 445 481 5e88202a2bf2
town 482 518 37953b2b6c6a
town 519 555 a5251744b29a
town 556 592 fced6e1a9278
town 593 629 a88e1dc75594
town 630 666 ca699ceb653c
town 667 703 5c2be53ef979
town 704 740 659374be8bd4
town 741 777 a5075023ddf6
town 778 814 6a4f33d28e23
town 815 851 ae1d26c5b500
town 852 888 cf276c98c84e
town 889 925 e181fdaca83a
town 926 962 3b00cc6a3f81
town 963 999 80dfcf2af364
ministry 1 37 627336f7911a
ministry 38 74 36580025612a
ministry 75 111 6cdd622db57b
ministry 112 148 7c4262f5c70a
ministry 149 185 151c7c22ca9d
ministry 186 222 0084764ae5ff
ministry 223 259 6418069b2c90
ministry 260 296 11ee1d1a8cf8
ministry 297 333 52c19d8acde3
ministry 334 370 ae25fca46ef2
ministry 371 407 2b98e05dd73f
ministry 408 444 5c816073c51f
ministry 445 481 1013fe633445
ministry 482 518 d65ebb5aea25
ministry 519 555 1d4785685f2d
ministry 556 592 aff4d66d1a06
ministry 593 629 a467eb842288
ministry 630 666 216a5f9798c3
ministry 667 703 59792ebe6c04
ministry 704 740 f801f765a9e0
ministry 741 777 cf3f5e668132
ministry 778 814 ab45200f392c
ministry 815 851 8e9b6895d1fe
ministry 852 888 b8016fc3b580
ministry 889 925 5c137316908e
ministry 926 962 9895f19346ec
ministry 963 999 2698ad908af8
