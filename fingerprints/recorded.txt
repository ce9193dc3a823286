frost-1 a4f4 a7c5 a5f8 e97a 0295 04c0 ec86 84ff 5273 26ec
frost-11 e7fd 047c 04fc 5f41 3619 055b 0ae9 3334 8398 d18e
frost-21 6c11 c9f4 e233 56f7 46d6 7cc2 32ae 98c0 848e ce67
frost-31 f4a3 2512 7ec1 0565 5f9a bbc6 5f0f d26f 80f3 55cb
frost-41 dfa8 7d2f 3834 fbac 1a4b 7de4 df6b e27f 50af dc47
frost-51 b35b c494 1321 52d8 098a b565 e7e3 ef52 8eb4 8a20
frost-61 2f42 9427 4131 4464 0603 dd35 5c0c d4ac 85b1 9838
frost-71 e8a2 7f63 b24b 27f1 a926 6702 63f9 b213 d491 ce26
frost-81 be68 860d 3a14 f724 14c7 4bb6 75c8 8ce4 f4e8 a523
frost-91 e7b8 1d38 d2ac 35ac be65 8305 9a92 11d7 d6fd 3328
frost-101 c605 6782 892b 8beb 8275 71fc b123 12ee 6f4b 7ffd
frost-111 a0cf 91c4 eed1 c78f 82a4 c924 956f 5728 673a 93de
frost-121 fcca 0b20 3bf0 b464 06b8 6786 28d0 b047 90f2 ef93
frost-131 2c0a 9cb1 d35b a8f3 c30a ce16 6584 4adb 307a 9445
frost-141 5208 91f7 68ac 26d2 6e84 fa24 69c8 418b cbbe 43e3
frost-151 4965 22d1 5d02 df25 7645 bf59 7417 08fd acf2 fb5e
frost-161 fa03 12e5 02b5 47cd d95c 32b2 bcba 5780 07d1 32e5
frost-171 d268 e2a8 dad5 82f1 c3df dc3b a6c4 d005 8a6e 0196
frost-181 52c7 eec5 a687 4fbe 0f8b bdd2 aeb2 b5f5 2c80 95ef
frost-191 3b0d 6c27 06cd 4b83 c16c 0170 628e cd19 54dc 38ee
frost-201 ab0e c5b6 237a 0a7d 931c 872e d8ae bfaf 202f 166c
frost-211 671d 38cd 2a48 155f 4d06 91f7 6eee cc1a 60ec 50c4
frost-221 d45d 0011 d8ef 1ec7 c6ba fabd 77e0 2b73 ee4a c452
frost-231 cd6c 108b 58a1 921d 9ff1 ba75 8ac0 897c 5db5 290f
frost-241 5610 e856 2717 4279 4b81 3069 ceda 78bc 8dac a79d
frost-251 2742 3393 6193 d7d2 14e6 c88b ba27 6454 f84b dec4
frost-261 fbb3 cbb2 0d0c ad49 eaf0 203f 2b40 c5da 6f89 aa89
frost-271 0088 4826 7df0 849d d9c3 4d4c 253b 6636 e7a7 7e58
frost-281 f141 946c ecbf 5d72 a67b 2539 ebf6 9a9b ea3f 39fb
frost-291 bb61 b292 5cdc 2feb b4a2 3904 988d 0356 613c 41f4
frost-301 e321 7dbf ed0e 45fd 4285 7033 6aa9 78ee e5b2 00b0
frost-311 802c 999e ff4f 0ce9 b945 64a9 fe43 f7a3 1f23 2add
frost-321 c09b 280f a167 d69b 5a18 388b 9bd9 541d 61f4 8b9c
frost-331 c37c 8f87 4684 dff5 a6e7 f68b 4739 446c 220c 124d
frost-341 ebf7 2e17 1850 159b 830a 8365 420e c5e8 d262 dba4
frost-351 aad7 c20a ae93 4f7d 0326 cbff 2c69 71f5 907e c03a
frost-361 9469 d33d c6e6 060c 1861 251a 594f e722 4e96 956c
frost-371 7862 1fd0 5a83 5aef 699d bbea f9bf b542 05ff 9735
frost-381 fc2c 02ee 4bab 6fa5 4fcb 6a35 40ae 3b49 ff6f f10b
frost-391 18d9 2722 dc6a 9480 f484 bb5d a9d2 49aa 86d1 42e0
frost-401 acbf 2bc3 92e5 5453 0e66 ca1a a5e5 8550 761a 3e5a
frost-411 0254 abaf f84d e4e8 1c40 fb6c a41b f4e3 45a9 97ef
frost-421 4939 f975 9ea3 9942 7dfd 97a0 8dc5 6713 a4e8 59ae
frost-431 11cd 61ab d6df c30f d58e bd36 8fd6 ca9b 7803 ad43
frost-441 3baa 1f45 69dc 97e2 0ee5 517a 3ce0 cc20 7a59 d0e8
frost-451 9fcc f6f9 6dc1 a57d f950 7775 27a4 6db8 1e73 e395
frost-461 a087 db53 2d0e 929e 5da0 c460 3949 2281 b6d3 8c79
frost-471 276c 7488 87fb 9f20 a54a b1bc 0ccf 44b9 9ad6 f972
frost-481 95a0 c5b1 23a4 2bf2 e6c1 dd20 71a8 33bb 7f7d 9f6b
frost-491 8a3f d427 fce0 8039 a2c3 3324 0102 8d4d cb23 6e1b
frost-501 fbb9 6cae 9459 413a ba86 e330 355b 385a 72a9 53fb
frost-511 edad ce7e 4e41 9263 f3c7 50ed 3a5d f248 644d 442c
frost-521 0d49 c8f4 5eb2 210e b52b 6123 f85c 7aaf 1374 d31b
frost-531 2f63 9630 a041 54b6 c967 1978 9138 559e b9e6 10b6
frost-541 fdde 8d35 12bd 2e70 1dcf 2f0f b825 fe49 0509 82d1
frost-551 c461 6b77 840f 7e4a d1a6 22fc e6a0 38ca 735f ff1c
frost-561 8526 746f 5a48 cb7a b54a aaaf 1785 8bc3 58cf b818
frost-571 55b7 d215 8f40 a37d b392 e192 fd6c 015b 42d4 362d
frost-581 4bd2 d211 0218 6787 fc21 851d 1fc3 6658 6c3c 46f2
frost-591 7158 185f 84ea 1d92 ee5b 34e0 3f49 beac c98d 6f4e
frost-601 db01 91f7 8a11 82ad 3e45 8b3e 1f31 9401 50c1 6e28
frost-611 f501 095d 5625 bebc b76e b3a4 e366 9a20 c622 d606
frost-621 72f9 229b 2c01 6a53 4ff5 08fe 34f6 d83b 5044 eb9a
frost-631 7a33 e969 1824 fe11 c563 eaf8 958b 5aa7 8f0b 7268
frost-641 b4bc fd87 0bba 8dfa 3b93 0051 9fee bc40 220b f673
frost-651 8b10 b00c dea7 600e 9302 2d25 dc67 a3f2 b9af 63bb
frost-661 7576 4acc 692f f19b 3f39 22c6 f94d 7c8f c6fd 970e
frost-671 45a4 79a5 5799 e17e f73a bbca 787b 9a4a a5d9 2c8c
frost-681 05ca 0834 22f7 e967 8f6e 69f1 3412 8d98 4a37 f6a1
frost-691 91f3 1508 6be2 4882 c177 70c6 3e41 4133 43c5 e9b5
frost-701 511d 1fbb 18c9 8f57 c818 ba54 0037 adb2 535e adb1
frost-711 4a8c 7f4f fd04 4583 29c8 89e2 d0c5 2486 d7c1 4210
frost-721 d252 ff32 18e1 d142 6f72 b97e 774b 8d8e 6411 a59a
frost-731 95bf 5eae d3d3 9ea6 516a 4679 185f f4a9 1742 e563
frost-741 ac85 0598 8b7e 5896 d750 c861 cb95 ffd7 cb62 a268
frost-751 ef00 6e76 8984 94c9 027c 6a6a 8059 8049 01ec d9cb
frost-761 6784 9605 548a 9ab6 d513 5a30 70de 389e c517 9f6a
frost-771 4151 7de3 3ccf 6d78 dfef 6117 f56b 9820 5a7a f487
frost-781 17b3 38d3 ae7a 2423 a224 c550 065c 7739 e7e9 c268
frost-791 e577 b69e b2a5 f23a e85e 5537 bb74 48f1 c730 2a2c
frost-801 c6e5 75e5 0f06 1ceb a4fd 5a2a 7124 4448 e456 1543
frost-811 87a5 c78f eec8 0fcf c5bf 2e61 a14f d243 02b7 79c1
frost-821 5207 f01c 7a90 a926 7cf8 f0ba 06c2 c37c 3280 7719
frost-831 c47e e0a3 b1ab 5f36 119f c9f5 a1eb 824c 2327 03af
frost-841 00d3 a9c9 9845 3af1 069a f289 e8e2 ca4c f6bb e4fc
frost-851 07e6 b32e d405 c9a3 06dd 578f 4e9c 1675 4a20 16b3
frost-861 66a4 1b5a 130a 01c0 771d 5157 ca63 2ac5 f74b 43d8
frost-871 a8ad 7c66 d7e3 9b54 c372 5ae5 d667 1e21 0883 04a2
frost-881 b390 d269 6f30 4a79 8933 39b2 1151 c6ab 5dc2 180e
frost-891 07a4 4a71 ba7c c34f 5263 8e89 d077 2a61 1fee 60a9
frost-901 5e7f cb73 d654 cb52 0187 29e6 017e 9947 10c7 184e
frost-911 c108 e385 355e 01c8 b7b5 fbc2 227a 6154 1e8b 48a1
frost-921 cf4d de6a 8618 829a abd4 8166 9c2d cb83 8271 1005
frost-931 8d50 0daf 839b bd0d b380 85b2 1c14 d48a 8752 f24f
frost-941 48f3 8587 5215 55e0 5763 fcb8 08bd 7deb 3679 06f8
frost-951 d45b d085 eb46 6422 09ae c2a0 f0d7 4af5 4508 930e
frost-961 3421 cfcc f707 4d23 1c6a b50c 5bf8 485c 5c06 1eb8
frost-971 cf97 236f e15d 130a 9e93 86d8 b666 297f b4ed 9465
frost-981 026e da47 a8e0 b524 d4d0 ea9e 2e9b a621 eca3 7457
frost-991 13a7 96a3 e4ce d1e5 3ced 2d4b ee06 56cf 6d11
pond-1 3a0e a247 078a 5247 41b8 f010 1911 cedf ba54 cc6f
pond-11 b077 d6f1 6ba7 a7d8 9162 eb84 58f4 ebd0 00c7 5392
pond-21 f4a6 5f65 cf8c dab9 04b5 40fd 1166 4ecc 300a fa4b
pond-31 77c6 46e2 2b4b 38db 514a fa6c 4998 970d 8f01 93fa
pond-41 8885 dd8a 0357 15cf 7bc3 6afc 1518 1cf7 f686 ac65
pond-51 0f1d 69a9 70fc 3017 8481 bf70 dfa4 872e 5a1b 6583
pond-61 c63d 41e3 1ed2 97b8 05cd 2285 46c7 facc b327 87c8
pond-71 f42d fc3b 8356 8055 16e0 0511 bece 26c1 99bc 81fe
pond-81 ceac 1ccc fcfd 126b 9f1d 0d67 687d 4558 ea8a 206b
pond-91 1ad3 0acf 6c52 4eae c109 3cec 6599 8378 8a76 9d0e
pond-101 f44c 93d4 a896 e2da 3dc4 5eaa 7bd9 48c9 4b34 1451
pond-111 e5db 0602 e230 ecf1 f2a2 0ed0 d8b6 a7c7 a9e7 243a
pond-121 9923 3c68 f11b fe99 3741 bb15 a85c eca3 12ae 7c09
pond-131 95ed afc8 ee4d d686 f55e 025b 8a4a cfd8 f1a3 20db
pond-141 b0e3 1c57 05df 253f dd0e 5f6d 8bc4 18dc 6500 7073
pond-151 60d4 c540 59ce acd0 78e5 56e3 60b5 f88f 5aed 5661
pond-161 f996 e8b3 e069 f1e0 20fb 9ff3 4cbd c9d3 3ce8 ce5f
pond-171 ac3e cfbd b395 250d 227a 0822 3159 bab4 3db6 396d
pond-181 5288 5dcc d9c1 569d a4a5 246b ecb9 f5a7 c9ff c802
pond-191 81d4 e457 fb38 3d6f 7bd2 a067 3d37 83f0 45a8 98c4
pond-201 a57a f1a1 62dc d887 3f08 c330 da53 e825 cae7 d24f
pond-211 945c abbb a8f9 9e95 cb1c 8a46 8de8 84dd 730e 0e56
pond-221 24c8 795c 1a62 b3b3 f09a 7e05 ed2e 6bf6 e03d 3d06
pond-231 61b8 b5ac dab9 46d9 f7f8 e194 79e6 4ea2 0045 53a0
pond-241 9ace c33e 1e3f 8491 9db4 a4b0 2524 ee24 d8b4 6e59
pond-251 254e 92eb 10fd 09a1 d2dc 8f78 1f54 7ffc 9660 1b3e
pond-261 be65 8aa1 32e1 0487 d8be add3 0fe1 fd25 a32e e644
pond-271 7e19 f0bd 420a 79c0 b661 d54a b891 576a 6a8e 54bf
pond-281 0be5 2aa3 46dc cd89 ff4d 31d5 5646 5164 2992 895a
pond-291 f3e4 2e3a a0b4 317e f866 8e0b 090a 41ac d948 7beb
pond-301 9e5d 5d0a defe a949 951e 495b 19e2 9071 0cc2 3c06
pond-311 1ce3 1dcd d3c0 c9dd a280 2940 a5bd 81ad 9031 283d
pond-321 b51d 13bd 4fab 2ed5 6b27 1626 9b82 efda fb24 2134
pond-331 80bf 773a 33a4 e8b8 bfe0 cf16 9bc1 6782 7020 c48f
pond-341 b7f7 9f0c 103e 36e8 4ae0 292b 1af3 d951 93a9 eae5
pond-351 0bae 06e7 f8d4 0300 0edc 2b02 b74f 0db1 61b8 f1b6
pond-361 1ab7 03fd e823 aab2 e1e4 0c65 2de8 abc2 5ad0 7810
pond-371 cd4e d8d1 cf32 0980 3a6a 48f3 5f1b 813a 09d6 7f82
pond-381 0755 2c74 cc9b ae55 211f 67d7 9292 300e 792b 64f3
pond-391 145f aae8 1ee7 9934 fcf5 d56d 2f1d a4fe 38cf 94bb
pond-401 4acf 2a97 1142 80ac 860c 71d6 a8a6 8a84 e6f8 05f7
pond-411 9b6a 67f4 97d7 9cc8 0ff7 578c 793c 2e69 922c 0fb2
pond-421 e832 0fc0 eb16 2848 f9d8 7f97 1487 f9b2 c4b8 6d47
pond-431 ee94 dad5 59a1 20cf b2fc 3ffd 7618 7857 f6d6 1a45
pond-441 aec0 22a8 e7d1 3e45 7816 6f12 989c 5839 6833 5def
pond-451 7005 2baa 4398 948a 8992 db63 26da e922 e490 69e1
pond-461 0682 4195 4553 f996 63c2 f1a2 2580 5dbe 614a ec7a
pond-471 8111 8f32 162b 9b3d 9f25 952d 4668 c33f 29b5 733a
pond-481 c3e6 564b 5507 b341 7f09 9774 6e40 8478 baf6 d63e
pond-491 8e2e d9a5 5b3c 74cd 9e80 7503 603a 23ce 090c e372
pond-501 bc48 d454 7c4d 203d adc9 39c3 77eb 4012 df82 d128
pond-511 861f bd9e 15be f170 f5cd ee2d ca22 5975 0b3c ceb9
pond-521 4ad4 7c6f 8ee1 24dc c807 abd4 5e5d 17f7 711c 057a
pond-531 822f 9c70 cdf2 f42e 3d44 8136 a03a e8b8 e5ad 3ca7
pond-541 4691 e7c7 25e0 f835 9ca1 3bcb f7f3 db19 9066 16bd
pond-551 24b2 5906 d194 fcb1 fa8f f564 5fe7 f516 8512 d181
pond-561 ada8 1a79 1e6e 9468 b1bf 0035 d50e 60ec fcac 3532
pond-571 31a9 884f 9126 b3e7 ac37 0321 d26f 5555 b23e 641f
pond-581 a9ac 646b 2040 772c 7fbb 2719 42cc fdf7 10ab a207
pond-591 d935 793e aa20 eaa9 965d 1ed1 cf39 8e3d 229f 75f0
pond-601 e07c 3365 fbd6 cfe7 5a6e 0eb8 d25c 92cb b7ac 3981
pond-611 fe90 9345 8439 9d36 a06d 5a8c 6bea 1c95 0392 4c71
pond-621 5054 4caa a93d 279a f8c0 edc5 4c03 2f15 e7cc ef91
pond-631 7695 33ea 9e61 8234 6366 3574 f8d6 9dde 680c 3852
pond-641 0fa7 b65b 5244 dfac 52d3 a22f d3d2 da53 ff28 73df
pond-651 e3fc 093f f579 c38f 5c54 be4a 072c c663 575e 7036
pond-661 0ac1 b281 88c2 2884 d1a4 754a bbb9 4c33 2c87 b5e4
pond-671 afd0 cc2a c6e5 04f6 c634 8094 ce93 0840 4fae 5230
pond-681 f689 24f2 1518 c511 c9f8 94e8 06b8 7b99 82ad 8048
pond-691 4940 ff60 91c6 9b9d b42f 044e f2ad 52b7 a73b eacd
pond-701 a5b0 8c42 ba08 041d ea24 91d5 040d ae02 13b1 43a6
pond-711 f255 ad3a a8b0 961a fede dea3 db18 2293 f5d6 4ea2
pond-721 4595 4093 0695 44ae d11c 4242 30ad 1c31 023a 8331
pond-731 9757 9f6b 3842 769e f50b 91b1 b91e 2a4b 393e ec08
pond-741 c255 0efb 1f7a 2a80 1489 dcec 9cb9 f2a3 7e31 6e07
pond-751 95d3 f380 70ad dd8b c515 2826 2925 e487 0ea0 cf82
pond-761 81ff 20e7 7a2d b060 6e97 a941 c4cc eb36 f785 7e9b
pond-771 4160 ea8c bd67 647c f780 e30c 1fc0 0461 5d58 b010
pond-781 ff65 1de7 63ba a7b9 6364 fdff 9ac2 a775 d2ff c5a6
pond-791 481b 99df e994 04fa 8be6 995f c04c bcc4 4a89 4eb4
pond-801 9d04 c21c 55ae c313 7d94 330e cd70 f906 9cd9 6a14
pond-811 5ebd 8fcb 6111 8e89 33e7 edfe 05bf 0aba ec9a 9fef
pond-821 a29b 02f4 264b de5b 5016 3d87 4a75 a2d9 5798 4728
pond-831 83c0 7371 d1b7 2a75 2353 bb61 f8c8 279e 4e31 a5d0
pond-841 be06 4a4e cc0c fe66 cf7e 61f7 dafb 8539 4394 f39d
pond-851 3df4 0adb 34fb bc13 6080 38f3 d813 5a86 1aec 9ee3
pond-861 a0ee 4626 d6e2 894e 0b6f 3fa3 acf1 fee8 a986 6fc8
pond-871 2b92 1894 15b4 f5eb 2ce2 4ecd c815 ecd9 f7e7 173a
pond-881 337f 7927 83e8 0cdc 104a 24b1 ec86 670b 693a a7a8
pond-891 42b7 85b0 fd04 563b 9721 686d b6a2 3954 71df 48a2
pond-901 0aa4 8681 64e8 2052 cd5a 8d4c 77ee 9bcc 91d1 afbc
pond-911 d39b 6135 f482 897f d891 a933 29cb 9653 0488 dec5
pond-921 8d31 4e25 e234 9ea2 8fe8 6028 173e 2861 0826 01f5
pond-931 c948 5a6e 12b3 2d0b becd 3d12 cbf2 395c f06d 874d
pond-941 c5ec bd56 48ba 9f20 0999 5be4 7475 b0a7 c389 24ff
pond-951 e337 c6e2 3274 a94a 09f0 0542 f97f 7824 f352 ed15
pond-961 e709 c699 b424 f83d 9e44 386d 2cfa a825 3794 914b
pond-971 ec2a 6db2 4b0b a867 698b 7971 d396 6ad1 d9a7 2c97
pond-981 4567 75ef 4f11 37b6 2675 7626 4a2f dc75 fe79 a84c
pond-991 4eb6 d4a2 87df 63ce 212a add2 135a d8f4 e7b0
floe-1 80af c188 6161 bbe2 0d20 82c3 f888 58a7 b83b e7a6
floe-11 e695 c49c f3c9 9d5f 83e0 4854 1225 be3e 02d7 06fc
floe-21 ba93 7a4d 6c21 dea8 0345 2b56 39a2 3c97 1b57 39e6
floe-31 5a9a 2a56 28ee fe6e bd49 392d df13 77a3 a6b0 e9d4
floe-41 7764 1d92 9a21 6c13 f563 f4ce bb56 3df0 d6a8 14db
floe-51 ee93 b8bb 3f8d 4f9b efa9 70ad 4b50 5dc8 d478 84f8
floe-61 9728 85a3 05b1 0cb4 3432 86aa 22ee a7dd fc55 1a7a
floe-71 3dd8 1023 7443 cf36 15da d09b 744b b64a 6683 7600
floe-81 4db8 773d 4797 7a6b 0c8c 7f94 163d a29f 467a c6f8
floe-91 1cb2 afee 76c3 8a77 060f 65ea eb57 183b 8110 85af
floe-101 5432 1730 239b c14e 7cf1 648c 40b2 29d9 9fad 8ce1
floe-111 5c2f 7ea3 57a3 09df bfff e08d db87 06e2 966e 0aa9
floe-121 bc87 97c0 c4b4 cf57 6593 1088 48b4 2232 206d 2efa
floe-131 3051 ef63 7243 b787 9a54 b0f3 f459 2713 d05f 8e3e
floe-141 78d4 5590 ac9f 2aa5 c054 c4c6 211c dcc3 7890 bcaa
floe-151 9d6a 4812 6bab b331 1d22 b4f9 4f37 d0f4 eaed 64cb
floe-161 1c36 979e 0f4d b781 abe9 0ea3 8b57 400b 4efb 8993
floe-171 c786 053e 62bb 76dd ecab f474 ff03 2e18 cc12 8147
floe-181 8b6e fa78 09bd 65bf 98bd 8535 1c37 12b2 e306 7ea9
floe-191 5e43 bd04 0832 3457 3a33 d9b7 f325 503a d57d b753
floe-201 0c76 6902 368b 3f3e 386e 724e 8a0f 5637 85de a9f0
floe-211 1065 2b8c 6ab5 4f0f 017c f35d 6076 8928 81b2 3a6f
floe-221 043f 8362 dade 6e4b dfd7 443f cbce 4715 6057 a307
floe-231 0ce7 fe89 46d1 aa53 860d fa7f 3d09 997d 5e20 7fbe
floe-241 1c5e 8de0 0615 bb86 9c18 a149 7aaf 1b57 94ec 8c61
floe-251 fdb6 61fb ee21 1b10 3309 caea 67d7 6c8c f33e d33b
floe-261 f733 98c3 da05 165c 8105 43d5 f08b b2ed b711 6bc5
floe-271 4bbc 9895 bca6 1286 5c30 1032 f1fd f3d2 d8d4 5d18
floe-281 9af4 7f41 0223 f8d8 b87d 16a7 c6fb 6131 de3f 49d9
floe-291 d2e0 2b8d b3a7 eefe 4415 356e 6724 41b2 ae4c b176
floe-301 b98b d4a5 e1b1 4929 ec90 778b bf8c 1eaa 6722 6e3a
floe-311 6073 4e7b 8ca3 e535 24be 2efe 510b 5300 ade0 725d
floe-321 b7ee 09c7 2761 0d05 a283 1063 048f 5ac3 a36f aeae
floe-331 e708 e98e 8288 9b0d 4270 0875 d8b9 73aa e8ec 2a5d
floe-341 09d4 39f4 20de 59f4 4eca c115 b461 4e38 d751 ef02
floe-351 6337 e33d 9f1b f214 96c7 edc9 b687 f15d 24f3 e53e
floe-361 945d 742b 3c9d 0bd1 b7b2 9069 c269 46a2 5a05 e1ce
floe-371 e1cc 1f43 ea99 cb64 4743 95c3 dd83 b1a5 a040 60c7
floe-381 69c0 5503 c4f5 0b78 e025 04ef 2bba 1006 06c8 8f6b
floe-391 eb65 51d0 a667 9d8f ca46 57f5 8bcd 6177 8681 26e0
floe-401 3e86 af3b 50d2 6eb8 9355 1872 5369 7a41 bd9c 59ce
floe-411 ad1a f65b 18a5 14f5 23ed 1b3c d07e 5207 a53b 36e7
floe-421 5340 8d28 9954 07ab 0a13 16b4 edb8 d802 2e4d 9789
floe-431 d845 ba32 3d7c 3c78 4ba8 96a8 a08d efca be12 ed23
floe-441 db48 66ee 75b9 6330 28ff af59 e7c9 669a f81c aad4
floe-451 3441 eeab a631 3da4 fa33 c7e5 e86a b599 c953 e163
floe-461 0c21 8b56 9bff 9996 ed97 2d3b a1d0 0246 2af3 07c7
floe-471 23a3 8eba c710 aafa b19d 54d5 d127 987d 5006 a610
floe-481 f282 890d 7adc 9ca5 8bff fd98 87da 0fa5 a882 2175
floe-491 3f75 e95f 5bd4 0477 6e7a 7593 8627 bf22 bf8a 9137
floe-501 fcb0 9002 cb25 1845 0dcf 933c 0b1f b770 6513 5b49
floe-511 1ff9 c30a b220 3c89 c7b3 863b 9e13 d101 d013 e3b4
floe-521 7602 6f63 dbaf db8f b696 8bcb 47d7 0980 2e98 961a
floe-531 2757 4ace 08d7 0d26 4dd1 21b8 fa58 fe3d bb90 2ba3
floe-541 6cc9 b252 4c37 1911 4dab 920c 44cb b024 875a c04c
floe-551 3baa 9958 edf6 ba1a cd1c 842e 8d28 51e3 bd53 8be1
floe-561 f817 6209 f01c 99da c631 352d 5ca7 2ad2 bb78 62fe
floe-571 bc15 0c9b c7dc b321 2ab6 2d87 9358 f46e e776 a4f7
floe-581 9711 3808 49a5 080f 761b c3cd d941 2624 6f84 06b6
floe-591 68c8 9495 cc3e 3b62 ddf2 816a 3b3c 24dd bfae b135
floe-601 ff0e 38e6 e741 ac9e a687 b352 0457 c2c8 31a7 edd8
floe-611 0842 e449 14f9 dc80 c5f2 5f1a f49e 7805 9fff 8ca7
floe-621 739e b906 1260 bb93 5910 4ad4 ca7e 4e17 8409 935d
floe-631 bb94 7929 dffb b40f 0f5a 5daa c0fb 993e 0722 77fa
floe-641 845e 60e4 4671 4473 4576 beff a273 8c7a c7a9 efa9
floe-651 6d10 672a 8beb 56e3 42e6 cb68 ca0d ea6c 8cf1 4e16
floe-661 eab3 ddd3 d4c7 379f c1d8 7584 220a caff cd28 ec2a
floe-671 7f48 042a c34e e5b0 4005 bbb7 fec2 8dd3 4a38 2ac3
floe-681 a84a 15b5 d691 e080 5a81 babd 7ac6 18ac a6d1 3c4d
floe-691 0b27 df3b df31 a1d2 9c93 4304 9825 3b2d 0994 271f
floe-701 d215 0fd3 b668 d5f2 4397 b9b5 dffd 7e37 7bf9 70e4
floe-711 6021 1a20 c8e0 bf99 66d5 01f5 a403 9846 e89b 73f4
floe-721 b95c 9c3b 8de1 1a30 71aa 8cdf 4cda bbb2 c689 2c0b
floe-731 2460 3ce7 d163 8f5d 9104 cc26 2a7e 389a d244 c3bb
floe-741 8ce4 61dc df60 b6d3 c4c7 a4c8 1471 eb8a 9d24 f0bd
floe-751 01c8 ce8c f9e5 f73b 3e72 50f2 ab24 3c98 38a9 ec03
floe-761 746e 9644 ae5d 1c36 50f9 e15c a972 6d9f 431e 560d
floe-771 e7ef 8ccc c18f 2ea8 5ac9 a5df 0d91 27d5 121d 2c76
floe-781 eb4e 8c9a b992 0922 ed82 24de fd70 a6f9 00a0 b487
floe-791 144e 01a7 e6cb 6e69 a674 41ac 960f 0a5b a938 fc15
floe-801 56c7 9e22 e3f7 177c 699d 6058 b3ad 4fc4 14e1 9e71
floe-811 688e eabe 2bf5 996e 652a 20f1 104e cdd4 e391 1b2a
floe-821 76bf 74a7 84ba 99cc 02a9 db52 884f 7744 7ea4 21f4
floe-831 2e15 c2c0 b51c a9d6 486c d45b 1a10 efb2 722a 4806
floe-841 c992 bff0 a83d 73cb bb6b b11f ce1e 0a81 90e6 cce0
floe-851 9ca0 300f 0ea8 c78b be5f e69a cd04 d68e 7cdb 7a58
floe-861 c3df bc95 ec8f 8007 701d 57e8 7f2a 1760 7f42 6403
floe-871 d6a1 01d4 bd3f 2a97 3608 c38e 3318 ecfd 5d21 2f17
floe-881 ec76 abca 6a41 21a3 e66c 96e3 3f83 fe16 0ec5 5857
floe-891 5ce3 8cd0 97e1 e07f 2c66 03d6 30a8 2e44 443b c8ca
floe-901 69b2 5b38 a380 7ac7 839c eecb 13e1 e187 c3fe 63cf
floe-911 397f 84d7 9d2a c441 0a7e d11c c260 6255 8014 0b4e
floe-921 97a3 f574 332f 32e7 cc1c f465 43dc a658 5f9e 61d5
floe-931 757f c382 b149 ff7c 8706 2f94 b927 394c 7799 cc86
floe-941 35f2 b04d 1043 d98f b566 abf1 a595 80cd 181a 6572
floe-951 37be 1008 8597 6ac5 d408 730d 31a9 d5da b882 3b9e
floe-961 29e0 074d b3c4 1412 c9aa 75de 8083 fba8 13e8 e13f
floe-971 e792 6eb1 97d6 e710 161b 35de 54bd e5d3 c3b2 9a55
floe-981 a651 70ff a4d7 8ce6 29ba ff89 948e 7c0a a979 b7c8
floe-991 af35 0059 708f f782 a763 b36d 010f 25e3 260d
glacier-1 3517 a9f6 5b6c 1bda 1113 8b3b 5669 1b04 60e8 8047
glacier-11 20a5 6c2f 64ae 040e cbb8 06c9 0f70 58d3 ff65 f238
glacier-21 ecc5 0b57 a193 d415 7469 80ed 3c01 295e 7b8e 8017
glacier-31 f1bf 1fa8 5099 ca9c 6834 0fbd 6e94 f605 c0c8 9dd2
glacier-41 8b9d 230d 4cf3 2b83 d2ae 5d88 0831 1d50 1365 9a8b
glacier-51 f022 2a94 eeb3 2bb2 1a8e f0fe 330c 6485 7a9d d6c5
glacier-61 c5ff 485a 660a be22 937e 6746 ace0 9301 2dfa 750f
glacier-71 52a4 317b 2ac8 9ec5 a944 4f44 df2c 9477 6126 8185
glacier-81 ce51 eba1 bc77 e8d1 9a4c 51b8 89ed 10a5 27c0 3057
glacier-91 a3d7 2071 2a21 b625 1b60 f1db 9bd6 acc7 f2f1 d133
glacier-101 eaab 0fd0 818b 51ce 2447 68d5 e77b acce 7f06 e51b
glacier-111 92bc 8d12 070c 7b26 bb48 7923 5561 6ff1 4da6 1aba
glacier-121 fe4f 3f4f f233 8a1e f070 a190 8a9c 6093 786d a0a4
glacier-131 1259 2835 10d9 72bf 7867 4345 db4d 773a dbd8 2235
glacier-141 a500 7c31 8488 798d 7d88 2327 be0c ebe5 de26 da83
glacier-151 8a41 b0df ac1e b4ba 0f35 90af 932a e305 ab5f 88fa
glacier-161 b76d 8c68 c201 4d6e 53c4 6e7b 6668 3192 3a34 1501
glacier-171 c7b3 0638 7b18 becc b6f6 39ff dc59 b532 f9f3 2206
glacier-181 4a53 e934 028f e6e5 9d33 32fe b416 80e7 6625 2018
glacier-191 c64e ad1e dbef d269 f3e5 d329 341c 439e 83f7 2b14
glacier-201 9702 811d 2d79 ad00 1d04 341f 3721 2394 14c6 380e
glacier-211 3c0b 245f b8b2 561e 220e dca2 8880 d308 0696 103a
glacier-221 9cf1 54ba be89 53c6 975f 5dc5 97b4 47d8 06a8 7e22
glacier-231 6db4 a66f 2460 8c0a 28bc 8d38 daaa 808b 390b c9b9
glacier-241 2a9a 9917 1b73 e84b 883c 0fe5 3183 bd46 4f16 7597
glacier-251 5612 15f5 8895 d762 da20 6ede 4d85 6d7e 684d 0f49
glacier-261 641e 3da8 524e 6fae 0da4 e4b1 9d5d 4647 a285 bfe3
glacier-271 f99c 9b34 3124 78d4 5b5d 60ae 56c8 50b6 22aa 0500
glacier-281 26d3 f15e 25a7 03c3 4ead 3162 e207 497e 562a 1094
glacier-291 c19e 4946 8615 5f00 b3da 1ce2 6929 cad0 901d ce3b
glacier-301 0856 fdce eb58 7d9b 894b 7d06 25d5 c1d2 b1dc 09d2
glacier-311 f0e3 3303 e46a a8fe db9c 77bb 5a42 e9ae 1260 cf92
glacier-321 088d 6c5e c320 8f49 065c d544 5a32 a1c4 09e5 6be4
glacier-331 a4d3 984b 7bda f889 a439 c1f6 d311 e487 fb47 e6fc
glacier-341 b5cf 4d57 710f 67ab 6a33 e57a ef05 107f 0691 43fa
glacier-351 3e96 8990 47ad 958e 2d43 733a 226a b5e8 792d 65bd
glacier-361 1261 169a ec1a fa97 9a5e 8797 3910 5a94 f436 5c8d
glacier-371 ef46 ede7 421b 0375 b7e2 cc26 8d15 958d 4b7a 5d8a
glacier-381 a213 a738 22da cd0f b8f0 7ad6 1787 928e 14e1 dda6
glacier-391 a6e5 4a06 6408 a08f 4229 73b9 ec77 8ae2 2066 3d24
glacier-401 e31d 4146 0aab 579b 631f b3fc 80f1 7d42 92c4 4557
glacier-411 8c3e a5d2 94ca bc5a 9408 8f84 1ec0 559c 32e4 db75
glacier-421 fa8c 3e58 513e b189 85ac 77a3 616a bda8 322e cdc5
glacier-431 3d54 d6d4 5dcb 14ff 859d dd63 9fed 6d6e d76c e157
glacier-441 c236 3f75 4d7f 36cb 8573 1de5 69be 7e7d 8af5 1b8f
glacier-451 baf7 88da 83f4 6425 c5e1 7770 9bc4 6563 1f89 62a1
glacier-461 a531 5457 afc6 d706 9dfa 6b7b f379 0743 02ba 2db2
glacier-471 d5e0 0607 1623 108d 6f97 cc4f 51ea fa22 ca9d f37f
glacier-481 c34d 392b b320 da85 7add 7c18 baf7 204d b08a 7c9c
glacier-491 67e0 8cb3 f54c 8d7f b418 b0a1 d1b8 291e ca48 5edc
glacier-501 1433 d799 ad44 0c20 b43c 8112 96a3 85bc 050f 6e57
glacier-511 7165 bdb3 2b01 5e18 096d 6f70 3c52 aaa8 7034 7b53
glacier-521 155f 911f da8a 382b ed75 1d60 cb7a 1f2e bffc 6d62
glacier-531 173d 44ae 1f89 f31e ef5c 581f 2787 ae6a 4e0e 5e6c
glacier-541 1fa6 2a5b 5216 0bf8 3c26 1383 522e 05db f946 40d3
glacier-551 ce82 f313 13d2 0cd0 6202 40b3 ce01 abeb 63fb ab2c
glacier-561 16f6 9d1d babd 0c03 4aaa 1864 a215 c07e ac41 46f3
glacier-571 fa01 4771 576b e6d1 1c33 b049 98f2 aa6b 7103 179c
glacier-581 0af8 c981 856f 1483 ef33 da16 9e57 18f8 5b5f 6cc6
glacier-591 8a90 819a 2b2e 7cfe 8f73 21a7 3586 70f8 14e1 7c44
glacier-601 20eb 76f3 1cde 6a5e 2fc2 9e87 2d92 4b01 45bf 2ee5
glacier-611 70e3 d857 0d0b 52fc 4c39 4ae8 94e0 2159 7ac3 de5e
glacier-621 3f66 e718 e02f 3c60 f9e9 924a c1b1 4b38 6917 4942
glacier-631 2f86 958f f69c 3b81 fc06 7b72 ecfe 07c5 eea4 b152
glacier-641 0dd4 3509 f6e7 bcad 6584 3027 96ff 6221 af79 cacf
glacier-651 bb14 3343 08d6 da5c 819a 3d6c 9375 2a20 0ffd da72
glacier-661 09fa 5a89 0d83 c5d7 bd2b c575 c2a0 48b7 969e ff53
glacier-671 7a62 07e3 a89c 2e91 4346 2d0a fcff 05c6 9003 f775
glacier-681 5e84 a388 8c0b bf83 4996 933a 83eb 1ec1 fe94 7b8e
glacier-691 c386 962e 8a5b 7eab 1eca 558f 8838 e137 af09 aaf2
glacier-701 4197 13fb 19d1 484e b151 5ebf 988d d8d9 ad5c 9be6
glacier-711 0bc5 588f 7855 c6af 3a49 53b7 f8ab 63f2 e4a7 da9f
glacier-721 bfe4 04e6 732d 9a27 9f2d 92ce e1e1 6893 9397 dd66
glacier-731 3eb3 7c75 e72b 0335 073a fbf2 971a 8359 2032 9313
glacier-741 c368 9417 8d20 3fac b2fa 3522 7613 e8a4 5b85 5409
glacier-751 d54c e276 a744 9e58 db20 95ab fb15 fbd0 d512 52f9
glacier-761 c09f 7889 4d6d 64c1 7728 c560 55ac 501e dfbc 4c73
glacier-771 c0ae c985 cf32 3d6e 7105 069f d13b 2702 72a7 7352
glacier-781 d387 9bc0 a6d6 6350 88c2 3d22 6af9 72f8 6683 0c45
glacier-791 b62c 2007 dff3 28f2 5903 e73e ff4e e8a0 b2ac 748d
glacier-801 5e3f 993f e45a f437 66a4 974c c5eb 3608 a93b 7b6c
glacier-811 c07f 083d e012 cd2e 92b2 da57 5aec b645 991f f77d
glacier-821 7866 2db0 5b36 92a7 a6a8 cd9e 5c90 db71 d911 1d16
glacier-831 e025 346a da96 b63c 0dba 7ed3 3f7a fd78 dd1c a223
glacier-841 1a2f ecb4 aafb 2723 1fff d636 6a95 26b0 5bef 5104
glacier-851 17d5 a338 16be 2266 f562 782f ac19 f147 ec63 eb8e
glacier-861 f223 4af4 47a9 7ad8 9c03 27a2 21dd a581 af89 a817
glacier-871 9486 b17d f6f0 611d 76ab 40a1 e33b 80d4 e05f 3f22
glacier-881 d97d ef98 0b2c e8ba 35f8 93d7 3c70 ef22 3ace 917a
glacier-891 1352 d524 c502 2a46 117d 8c8b 6068 1a33 4719 1f5d
glacier-901 3741 f926 7d71 01af a8ef 1a86 333e d536 4ee5 7a93
glacier-911 2a3d f9df 0bda 38d2 35c1 2c34 7f85 24b3 f579 4f7d
glacier-921 5a34 8f7f fbc8 e2f8 b514 57d6 4c3d c740 d9b7 9ca2
glacier-931 7687 e428 4ea7 9e54 83fa 481c def1 2485 7033 cb07
glacier-941 7e99 7081 e382 28d6 f409 ebaf 14ee b65b 704c 70bc
glacier-951 f137 597e 6d24 94ca 2750 329e 0550 5863 3c4d 0635
glacier-961 73a8 08ac a288 5896 4d0e e934 f7cd 5451 9201 b4d5
glacier-971 0236 5900 054c 7fa1 f13c 6178 f561 0599 87f7 59f9
glacier-981 7c85 aa9d 1d9f d723 72cf 96c7 44fb 5648 ec95 43b5
glacier-991 e2bd 9e1f e917 2804 7a6c 0869 f059 9cb7 664c
