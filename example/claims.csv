C-1004,,182550,Dana Ruiz,active,rear bumper;paint
C-1001,,45000,Ann Smith,active,windshield
C-1003,,1250001,Cy Okafor,active,hood;radiator;paint
C-1005,,98000,Eve Lund,lapsed,door;mirror
C-1002,,45000,Bob Tran,active,mirror
