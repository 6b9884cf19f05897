C-1004,,182550,active,rear bumper;paint
C-1001,,45000,active,windshield
C-1003,,1250001,active,hood;radiator;paint
C-1005,,98000,lapsed,door;mirror
C-1002,,45000,active,mirror
