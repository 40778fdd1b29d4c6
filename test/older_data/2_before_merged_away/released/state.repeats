n‡Æ¿YH(¡Q0Ï:X∫”∏3%tjΩ`=π]ΩX!Åì